// How the screen's rows are shared out. The status line and the panel of details take the rows that
// their reasons need, within these limits, and the lists get the rest.
part of view

const border_rows = 2  // above and below a panel or a box
const least_list_rows = border_rows + 1

// A short reason gets these too, so that the screen seldom shifts as the selection moves.
const least_reason_rows = 2

// The panel of details has a row about the selection, and then a distance and a reason each way.
const details_label_rows = 3
const least_details_rows = details_label_rows + 2 * least_reason_rows

const rows_clear_of_box = 2  // the screen's first and last
const separator_rows = 1
const most_choice_rows = 10
const most_reader_rows = 19  // as many as the help has

// At 80 by 24 this holds any 400 characters, even if they're wide or each row is only half filled.
fn most_paragraph_rows(screen_rows: Size) -> Size { screen_rows / 2 }

// On a small screen `most` can be the lower, and then it gives way.
fn within(needed: Size, least: Size, most: Size) -> Size { max(least, min(needed, most)) }

fn paragraph_height(
  text: Str,
  columns: Size,
  screen_rows: Size,
  least: Size = least_reason_rows,
) -> Size {
  within(rows_needed(text, columns), least, most_paragraph_rows(screen_rows))
}

// A box would hide the start of a tall notice, and gives any long reason itself.
fn status_height(state: App, columns: Size, screen_rows: Size) -> Size {
  some(:done(message) | :refused(message)) = state.notice else return 1
  if state.dialog is not none { return 1 }
  paragraph_height(message, columns, screen_rows, least: 1)
}

// The rows for the reasons up and down. If they don't fit in the room that's left together, each
// gets half of it at most.
fn reason_heights(needed: [Size], screen_rows: Size, status_rows: Size) -> List<Size> {
  room = max(screen_rows - least_list_rows - status_rows - border_rows - details_label_rows, 0)
  wanted = needed.sum(rows => max(rows, least_reason_rows))
  most = if wanted <= room { most_paragraph_rows(screen_rows) } else { room / 2 }
  needed.map(rows => within(rows, least_reason_rows, most))
}

// A box's list of choices gives way to the separator and the outcome that are below it.
fn choices_height(count: Size, outcome_rows: Size, screen_rows: Size) -> Size {
  room = screen_rows - rows_clear_of_box - border_rows - separator_rows - outcome_rows
  min(count, room.clamp(1, most_choice_rows))
}
