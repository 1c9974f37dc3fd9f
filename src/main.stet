// tidier OUTLINE
//
// An outliner for a style sheet, which only makes the moves and merges that leave every sample
// element looking the same.
import cli
import io
import screen_io { ScreenIo }
import terminal
import extra/term_ui as ui
import ./outline { Outline }
import ./view

// Tidies a style sheet without changing how any sample element looks.
data Options {
  outline: cli.File,  // the sample elements, one on each line, such as p.note
}

Options is cli.Cli { outline as "OUTLINE" }

// How long the program has to finish after a signal such as SIGTERM.
const time_to_stop = 5s

fn run_on_screen(edit page: Outline) -> ui.Ending {
  (ending, received) = terminal.full_screen(time_to_stop, screen => with ScreenIo = screen.io() {
    ui.run(edit page, (edit draft, edit provider) => with ui.View = edit provider {
      view.show(draft)
    })
  })

  // If a signal stopped the program, it exits by that signal once main has returned.
  if received is some(signal) { Signals.exit_with_signal(signal) }
  ending
}

fn main() -> u8 {
  options = cli.read<Options>("tidier") catch e { return cli.report(e) }
  var page = outline.parse(io.read_text(options.outline.path())) catch e {
    return io.report(1, "tidier: can't read the outline: {e}")
  }

  ending = run_on_screen(edit page) catch e {
    return io.report(1, "tidier: can't use the terminal: {e}")
  }

  match ending {
    :quit => 0
    :interrupted => 130  // as a shell reports Ctrl-C
  }
}
