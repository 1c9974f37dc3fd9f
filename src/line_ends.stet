// A line can end in LF, CRLF or CR alone. `Str.lines` only knows the first two, so text from a file
// comes through here before its lines are split or counted.

pub fn as_lf(text: Str) -> Text { text.replace("\r\n", "\n").replace("\r", "\n") }

pub fn count(text: Str) -> Size { as_lf(text).count("\n") }

// The line end to add to this text. If it has several kinds, CRLF comes first and then LF.
pub fn used_in(text: Str) -> Text {
  if text.contains("\r\n") {
    "\r\n"
  } else if text.has('\r') and not text.has('\n') {
    "\r"
  } else {
    "\n"
  }
}
