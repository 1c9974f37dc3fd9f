// Finds where the pieces of CSS begin and end, as a browser does even in a damaged sheet. A brace
// or a semicolon means nothing inside a comment, a string, a url() or brackets.
import ./whitespace { css_line_ends, spaces }

pub type Kind =
  | space
  | comment
  | string  // in quotes, or a url() without them
  | opener(closer: u8)
  | other
  | broken   // a string or a url() that a browser rejects
  | endless  // something whose end can't be found, which takes in the rest of the text

pub data Token { kind: Kind, end: Size }

const letters = ascii_set_where(byte => byte.is_letter())
const not_in_urls = ascii_set_where(byte => spaces.has(byte) or byte is '"' | '\'' | '(' | '\\')

fn starts_name(byte: u8) -> Bool { byte.is_letter() or byte == '_' or byte >= 0x80 }

fn is_name_byte(byte: u8) -> Bool { starts_name(byte) or byte.is_digit() or byte == '-' }

// Whether this is a CSS identifier with no escapes. A stray byte-order mark, as joining two files
// leaves, would stop being part of a name if its rule came first.
pub fn is_name(text: Str) -> Bool {
  if text.contains("\u{feff}") { return false }
  first = text.trim_prefix("-").get(0) else return false
  (starts_name(first) or first == '-') and text.bytes.all(byte => is_name_byte(byte))
}

// Returns the token that starts at `start`.
pub fn next(css: [u8], start: Size) -> Token {
  require start < css.size

  rest = css[start..]
  (kind, size): (Kind, Int) = match rest[0] {
    '"' | '\'' => scan_string(rest)
    '(' => (:opener(')'), 1)
    '[' => (:opener(']'), 1)
    '{' => (:opener('}'), 1)
    '/' if rest.starts_with("/*") => scan_comment(rest)
    '<' if rest.starts_with("<!--") => (:other, 4)
    first if spaces.has(first) => (:space, rest.skip(0, spaces))
    else => scan_word(rest)
  }

  Token { kind, end: start + size }
}

fn scan_comment(css: [u8]) -> (Kind, Int) {
  length = css[2..].find_bytes("*/") else return (:endless, css.size)
  (:comment, length + 4)
}

fn scan_string(css: [u8]) -> (Kind, Int) {
  var at = 1
  while at < css.size {
    if css[at] == css[0] { return (:string, at + 1) }
    if css_line_ends.has(css[at]) { return (:broken, at) }
    at = if css[at] == '\\' { escape_end(css, at) } else { at + 1 }
  }

  (:endless, css.size)
}

// Returns where the escape that begins with the backslash at `start` ends. One space or line break
// after hex digits is part of it.
fn escape_end(css: [u8], start: Size) -> Size {
  var at = start + 1
  while at < start + 7 and css.get(at)?.to_digit(16) is not none { at += 1 }
  if css[at..].starts_with("\r\n") { return at + 2 }
  if css.get(at) is some(byte) and (at == start + 1 or spaces.has(byte)) { at + 1 } else { at }
}

// Scans a name or a number, or else one mark of punctuation.
fn scan_word(css: [u8]) -> (Kind, Int) {
  var at = if css[0] is '#' | '@' { 1 } else { 0 }
  while at < css.size and (is_name_byte(css[at]) or css[at] is '\\' | 0) {
    at = if css[at] == '\\' { escape_end(css, at) } else { at + 1 }
  }

  if css.get(at) == '(' {
    // A name with an escape might spell url, which changes how the rest is read.
    if css[..at].has('\\') { return (:endless, css.size) }
    is_quoted = css.get(css.skip(at + 1, spaces)) is some('"' | '\'')
    if css[..at].equals_no_case_ascii("url") and not is_quoted { return scan_url(css, at + 1) }
  }

  (:other, max(at, 1))
}

fn scan_url(css: [u8], start: Size) -> (Kind, Int) {
  var at = start
  while at < css.size {
    if css[at] == ')' {
      is_clean = css[start..at].trim_chars(spaces).find_in(not_in_urls) is none
      return (if is_clean { :string } else { :broken }, at + 1)
    }

    at = if css[at] == '\\' { escape_end(css, at) } else { at + 1 }
  }

  (:endless, css.size)
}

// Returns the position of the first of `stops` from `start` on that's outside any brackets.
pub fn find_outside(css: [u8], start: Size, stops: AsciiSet) -> Size? {
  var at = start, closers = List<u8>()
  while at < css.size {
    if closers.is_empty() and stops.has(css[at]) { return at }
    token = next(css, at)
    if token.kind is :opener(closer) {
      closers.push(closer)
    } else if closers.last() == css[at] {
      _ = closers.pop()
    }

    at = token.end
  }

  none
}

pub fn split_outside(css: Str, separators: AsciiSet) -> List<Str> {
  var parts = List<Str>(), start = 0
  while find_outside(css, start, separators) is some(end) {
    parts.push(css[start..end])
    start = end + 1
  }

  parts.push(css[start..])
  parts
}

pub data Piece { kind: Kind, text: Str }

pub fn pieces(css: Str) -> List<Piece> {
  var found = List<Piece>(), at = 0
  while at < css.size {
    token = next(css, at)
    found.push(Piece { kind: token.kind, text: css[at..token.end] })
    at = token.end
  }

  found
}

pub fn comments_in(css: Str) -> List<Text> {
  pieces(css).filter(piece => piece.kind is :comment).map(piece => "{piece.text}")
}

// Drops the comments, trims the text and makes each run of spaces one. Returns none if it's
// damaged, has a block or an escape, or has a comment that's all there is between two tokens.
pub fn simplified(css: Str) -> Text? {
  var text = "", has_space = false, has_comment = false
  for piece in pieces(css) {
    match piece.kind {
      :space => has_space = true
      :comment => has_comment = true
      :broken | :endless | :opener('}') => return none
      :other if piece.text.has('\\') => return none
      :string | :opener(_) | :other => {
        if not text.is_empty() {
          if has_space { text.add(" ") } else if has_comment { return none }
        }

        text.add(piece.text)
        (has_space, has_comment) = (false, false)
      }
    }
  }

  text
}

// Whether this is surely just one keyword, hex color, or number with its unit. Values don't always
// have a space between them, so `0-15px` is two.
pub fn is_one_value(word: Str) -> Bool {
  if word.strip_prefix("#") is some(digits) { return digits.bytes.all(byte => is_name_byte(byte)) }
  number = word.strip_suffix("%") else word.trim_end_chars(letters)
  is_name(word) or number.to_float() is not none
}
