// How the text between a rule's braces is laid out, and which declaration each comment belongs to:
// the one that it's inside or follows on the same line, or from a line of its own the one below.
import ./rules { Declaration }
import ./tokens { comments_in }
import ./whitespace { css_line_ends, spaces }

// A declaration as it was typed, and the space, comments and semicolons around it. `after` ends
// with the last comment or semicolon on its line, and `before` is all since the previous `after`.
pub data Place { before: Str, declaration: Str, after: Str }

// A declaration and its own comments, which go from one place to another together.
pub data Occupant {
  above: Text,  // whole lines of comments
  indent: Text,
  declaration: Text,
  inner: Text,  // the comments before its semicolon
  outer: Text,  // and those after it
}

// Also returns what's left after the last place.
pub fn split_into_places(body: Str) -> (List<Place>, Str) {
  var places = List<Place>(), rest = body
  loop {
    start = filler_size(rest)
    if start == rest.size { return (places, rest) }
    stop = tokens.find_outside(rest, start, ";") else rest.size
    end = start + without_final_filler(rest[start..stop]).size
    after = rest_of_line(rest[end..])
    places.push(Place { before: rest[..start], declaration: rest[start..end], after })
    rest = rest[end + after.size..]
  }
}

// The comments and semicolons that the text starts with, up to a declaration or the end of the
// line.
pub fn rest_of_line(css: Str) -> Str {
  filler_lines(css[..filler_size(css)])[0].trim_end_chars(spaces)
}

// The size of the space, comments and semicolons that the text starts with.
fn filler_size(css: Str) -> Size {
  var at = 0
  while at < css.size {
    token = tokens.next(css, at)
    if token.kind is not :space | :comment and css[at] != ';' { break }
    at = token.end
  }

  at
}

fn without_final_filler(css: Str) -> Str {
  var pieces = tokens.pieces(css)
  while pieces.last()?.kind is some(:space | :comment) { _ = pieces.pop() }
  css[..pieces.sum(piece => piece.text.size)]
}

// Each line but the last has its line end. One inside a comment doesn't count.
fn filler_lines(filler: Str) -> List<Str> {
  var lines = List<Str>(), start = 0, at = 0
  while at < filler.size {
    ends_line = whitespace.ends_line_at(filler, at, css_line_ends)
    at = if filler[at] == '/' { tokens.next(filler, at).end } else { at + 1 }
    if ends_line {
      lines.push(filler[start..at])
      start = at
    }
  }

  lines.push(filler[start..])
  lines
}

pub fn Place.text(self) -> Text { "{@before}{@declaration}{@after}" }

pub fn Place.parsed(self) -> Declaration {
  rules.parse_declaration(@declaration) else panic("the rule is understood")
}

pub fn Place.occupant(self) -> Occupant {
  lead = @lead()
  (inner, outer) = @following_comments()
  indent = whitespace.leading_space(lead.line_start)
  Occupant { above: lead.comment_lines, indent, declaration: @declaration, inner, outer }
}

// The comments before the declaration that don't belong to it.
pub fn Place.loose_comments(self) -> List<Text> {
  lead = @lead()
  comments_in(lead.earlier_lines) + comments_in(lead.line_start)
}

pub fn Occupant.comments(self) -> List<Text> {
  comments_in(@above) + comments_in(@declaration) + comments_in(@inner) + comments_in(@outer)
}

// This place's text once it holds another declaration, with that one's comments.
pub fn Place.filled(self, arriving: Occupant, newline: Str) -> Text {
  opening = @opening_for(arriving, newline)
  "{opening}{arriving.declaration}{arriving.inner}{@semicolons()}{arriving.outer}"
}

fn Place.opening_for(self, arriving: Occupant, newline: Str) -> Text {
  own = @lead()
  if own.earlier_lines.is_empty() and not arriving.above.is_empty() {
    // In the middle of a line, the comments would be read as belonging to something else.
    return "{own.line_start.trim_end_chars(spaces)}{newline}{arriving.above}{arriving.indent}"
  }

  "{own.earlier_lines}{arriving.above}{own.line_start}"
}

// What's before a declaration: the lines that have only comments, the other lines, and the start of
// its own line.
data Lead { comment_lines: Text, earlier_lines: Text, line_start: Text }

fn Place.lead(self) -> Lead {
  lines = filler_lines(@before)
  var lead = Lead { comment_lines: "", earlier_lines: "", line_start: lines[lines.size - 1] }
  for at, line in lines[..lines.size - 1] {
    // The first is only the end of a line, which has the brace or another declaration.
    is_comment_line =
      at > 0 and line.trim_chars(spaces) != "" and tokens.find_outside(line, 0, ";") is none
    if is_comment_line { lead.comment_lines.add(line) } else { lead.earlier_lines.add(line) }
  }

  lead
}

// The comments that go before the declaration's semicolon and after it, with the space before each.
fn Place.following_comments(self) -> (Text, Text) {
  parts = tokens.split_outside(@after, ";").map(part => "{part.trim_end_chars(spaces)}")
  if parts.size == 1 { ("", parts[0]) } else { (parts[0], parts[1..].join("")) }
}

// The semicolons on the declaration's line, with the space before each.
fn Place.semicolons(self) -> Text {
  parts = tokens.split_outside(@after, ";")
  parts[..parts.size - 1].map(part => "{part[part.trim_end_chars(spaces).size..]};").join("")
}
