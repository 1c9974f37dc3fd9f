// Gives a reason the rows that it needs, up to half of the screen. At 80 by 24 that holds any 400
// characters, even if they're wide or each row is only half filled.
part of view

// A short reason gets these too, so that the screen seldom shifts as the selection moves.
const least_reason_rows = 2

// More than any screen could show. A data URL can be megabytes, which would slow every key.
const most_bytes_wrapped = 50_000

// A string in a value can hold tabs and line ends, which would use up rows.
fn start_of(text: Str) -> Text { with_plain_spaces(text.first_bytes(most_bytes_wrapped)) }

fn rows_needed(text: Str, columns: Size) -> Size {
  tui.wrap([Run { text: start_of(text) }], columns).size
}

// How many rows a text gets if it needs this many.
fn rows_given(needed: Size, screen_rows: Size, least: Size = least_reason_rows) -> Size {
  max(least, min(needed, screen_rows / 2))
}

// Ends in … if the text needs more rows.
fn paragraph(text: Str, rows: Size, style: Style) {
  ui.column(height: :fixed(rows), () => ui.text(start_of(text), style: style))
}
