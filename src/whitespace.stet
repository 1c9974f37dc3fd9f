// Spaces and line ends. There are two ideas of what ends a line, which differ over the form feed.
// Whatever looks for the end of a line says which one it means.

// What CSS counts as whitespace.
pub const spaces = ascii_set(" \t\r\n\x0c")

// The whitespace that never ends a line.
pub const blanks = ascii_set(" \t")

// A line of a file ends in LF, CRLF or CR alone, and a form feed doesn't end it. This is the idea
// between items, in a heading, among a rule's selectors, for indents and on the screen.
pub const file_line_ends = ascii_set("\r\n")

// CSS also ends a line at a form feed. This is the idea in a string, and between a rule's braces.
pub const css_line_ends = ascii_set("\r\n\x0c")

pub fn has_line_end(text: Str, ends: AsciiSet) -> Bool { text.find_in(ends) is not none }

// Whether the byte at `at` is the last of a line. The CR of a CRLF isn't.
pub fn ends_line_at(text: Str, at: Size, ends: AsciiSet) -> Bool {
  ends.has(text[at]) and not text[at..].starts_with("\r\n")
}

// Whether a run of whitespace has a whole line of the file in it. Form feeds don't make one.
pub fn has_blank_line(space: Str) -> Bool { as_lf(space).count("\n") > 1 }

// `Str.lines` doesn't know a CR alone, so text from a file is split by this, or goes through
// `as_lf`.
pub fn file_lines(text: Str) -> List<Text> { as_lf(text).lines().map(line => "{line}") }

pub fn as_lf(text: Str) -> Text { text.replace("\r\n", "\n").replace("\r", "\n") }

// The line end to add to this file. If it has several kinds, CRLF comes first and then LF.
pub fn newline_for(text: Str) -> Text {
  if text.contains("\r\n") {
    "\r\n"
  } else if text.has('\r') and not text.has('\n') {
    "\r"
  } else {
    "\n"
  }
}

pub fn leading_space(text: Str) -> Str { text[..text.skip(0, spaces)] }

// Trims the text, and makes each run of whitespace one space.
pub fn collapsed(text: Str) -> Text { text.split_in(spaces).filter(word => word != "").join(" ") }

const tabs_and_line_ends = spaces.without(" ")

// Makes each tab, line end and form feed a space. Unlike `collapsed`, it keeps a run's length.
pub fn with_plain_spaces(text: Str) -> Text {
  text.replace("\r\n", " ").split_in(tabs_and_line_ends).join(" ")
}
