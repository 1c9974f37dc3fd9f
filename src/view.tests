// A Session runs the view with no terminal.
import ./helpers { sample_page }
import ./outline

const down = "\x1b[B"

const css = """
  /* == Text == */
  .note \{ color: gray }
  h1 \{ margin: 0 }
  /* == Alerts == */
  .warning \{ color: red }
  .note \{ margin: 0 }
  a:hover \{ color: blue }
  table \{ margin: 0 }
  """

type Screen { state: App, session: ui.Session }

fn open(sheet: Str = css) -> Screen {
  page = outline.parse(sample_page)
  Screen { state: App.new(sheets.parse(sheet, page), page), session: ui.Session.new((80, 24)) }
}

// Returns the text on the screen after these keys.
fn Screen.press(edit self, keys: Str) -> Text {
  @session.send_keys(keys)
  @session.render((edit provider) => with ui.View = edit provider { show(edit @state) }).text()
}

fn screen_after(keys: Str) -> Text {
  var screen = open()
  screen.press(keys)
}

test "a rule's reach is drawn, with the element that would change beyond it" {
  screen = screen_after(down)
  for expected in [
    "┃ 1 ",
    "● 2   .note           color: gray",
    "┃ 4 ",
    "✗ 5   .warning",
    "•  p.note ",
    "✗  p.note.warning",
    "↑ No rules to pass",
    "↓ Safe past 1 rule, but not .warning (#5):",
    "p.note.warning would change color: red → gray, in main",
  ] {
    expect screen.contains(expected)
  }
}

test "a rule that isn't understood says why, and limits its neighbors" {
  expect screen_after(down.repeat(6)).contains("because the selector “a:hover” isn't just tags")
  expect screen_after(down.repeat(7)).contains("↑ Can't pass a:hover (#7):")
}

test "a rule that matches no sample has a warning" {
  expect screen_after(down.repeat(7)).contains("Matches no sample")
}
