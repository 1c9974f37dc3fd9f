// Wraps a reason onto several rows. heights.stet says how many it gets.
part of view

// More than any screen could show. A data URL can be megabytes, which would slow every key.
const most_bytes_wrapped = 50_000

// A string in a value can hold tabs and line ends, which would use up rows.
fn start_of(text: Str) -> Text { with_plain_spaces(text.first_bytes(most_bytes_wrapped)) }

fn rows_needed(text: Str, columns: Size) -> Size {
  tui.wrap([Run { text: start_of(text) }], columns).size
}

// Ends in … if the text needs more rows.
fn paragraph(text: Str, rows: Size, style: Style) {
  ui.column(height: :fixed(rows), () => ui.text(start_of(text), style: style))
}
