// tidier SHEET OUTLINE [-o FILE]
//
// An outliner for a style sheet, which only makes the moves and merges that leave every sample
// element looking the same.
import cli
import io
import screen_io { ScreenIo }
import terminal
import extra/term_ui as ui
import ./app { App }
import ./outline
import ./saving
import ./sheets
import ./view

// Nothing is written, or called saved, except by `save`, which asks before it replaces other work.
claim never uses files except [files.read, saving.save]
claim never uses App.mark_saved except [saving.save]

// Tidies a style sheet without changing how any sample element looks.
data Options {
  sheet: cli.File,    // the style sheet
  outline: cli.File,  // the sample elements, one on each line, such as p.note
  out: cli.File?,     // save to this file, and not over SHEET
}

Options is cli.Cli { sheet as "SHEET", outline as "OUTLINE", out as "-o --out" }

// How long the program has to finish after a signal such as SIGTERM.
const time_to_stop = 5s

type LoadError { message: LogLine }

fn load(options: Options) -> App {
  page = outline.parse(io.read_text(options.outline.path())) catch e {
    fail LoadError { message: "can't read the outline: {e}" }
  }

  css = io.read_text(options.sheet.path()) catch e {
    fail LoadError { message: "can't read the sheet: {e}" }
  }

  sheet = sheets.parse(css, page)
  if not sheet.items.any(item => item.is_rule_or_kept()) {
    fail LoadError { message: "the sheet has no rules" }
  }

  App.new(sheet, page)
}

fn run_on_screen(edit state: App, output: Path) -> ui.Ending {
  (ending, received) = terminal.full_screen(time_to_stop, screen => with ScreenIo = screen.io() {
    ui.run(edit state, (edit draft, edit provider) => with ui.View = edit provider {
      view.show(edit draft, output)
    })
  })

  // If a signal stopped the program, it exits by that signal once main has returned.
  if received is some(signal) { Signals.exit_with_signal(signal) }
  ending
}

fn main() -> u8 {
  options = cli.read<Options>("tidier") catch e { return cli.report(e) }
  var state = load(options) catch e { return io.report(1, "tidier: {e.message}") }
  output = options.out?.path() else options.sheet.path()
  ending = run_on_screen(edit state, output) catch e {
    return io.report(1, "tidier: can't use the terminal: {e}")
  }

  match ending {
    :quit => 0
    :interrupted => 130  // as a shell reports Ctrl-C
  }
}
