// The screen. From the top it has the two lists, the panel of details and the status line, and a
// box may be open over them.
part view/details, view/dialogs, view/heights, view/keys, view/lists, view/paragraphs

import extra/term_ui as ui
import extra/tui { Run, Style }
import ./app { App, Dialog, Naming }
import ./offers { Offer }
import ./reach { Blocker, Reach }
import ./rules { Obstacle }
import ./saving
import ./sections { Section }
import ./sheets { Entry, Item }
import ./situations { State }
import ./whitespace { file_lines, with_plain_spaces }
import ./wording

const safe = Style { color: :green }
const unsafe = Style { color: :red, bold: true }
const warning = Style { color: :red }
const caution = Style { color: :yellow }
const heading = Style { color: :cyan, bold: true }
const muted = Style { dim: true }

// This runs again after every key, so the state is only changed inside a handler.
pub fn show(edit state: App, output: Path) {
  // No other key, in any dialog, replaces other work.
  claim before saving.save(_, _, may_replace) { not may_replace or is_typed('y') returned true }

  ui.intercept_keys(event => {
    state.notice = none  // A notice stays until the next key.
    guard_unsaved_work(edit state, is_ctrl_c: event is :key(:char('c'), :ctrl))
  })

  ui.with_size((columns, rows) => {
    ui.row(height: :fill, () => {
      ui.panel(sheet_title(state), width: :weighted(5), () => rule_list(edit state))
      ui.panel("Samples", width: :weighted(2), () => sample_list(edit state))
    })

    status_rows = status_height(state, columns, rows)
    details(state, rows, status_rows)
    status_line(state, status_rows)
    shortcuts(edit state, output)
    show_dialog(edit state, output, rows)
  })
}

fn sheet_title(state: App) -> Text {
  var title = wording.rule_count(state.items())
  unmatched = state.items().count(item => item.matches_no_sample())
  if unmatched > 0 {
    title.add(", {unmatched.with_noun("matches", "match")} no sample")
  }

  if state.has_unsaved_work { title.add(", not saved") }
  title
}

fn status_line(state: App, rows: Size) {
  match state.notice {
    some(:done(message)) => paragraph(message, rows, safe)
    some(:refused(message)) => paragraph(message, rows, unsafe)
    none => ui.label(
      "J K move  g gather  n section  m merge  u undo  s save  q quit  ? help",
      style: muted,
    )
  }
}
