// How the text between a rule's braces is laid out, and which declaration each comment belongs to:
// the one that it's inside or follows on the same line, or from a line of its own the one below.
// A comment that belongs to none is *loose*. The comments in this file refer to this example, in
// which 2 to 5 belong to `top`, and 1, 6 and 7 are loose:
//
//     p { /*1*/
//       /*2*/
//       top: /*3*/ 0 /*4*/; /*5*/
//       /*6*/ left: 0;
//       /*7*/
//     }
//
// The body is cut into a Place for each declaration. A sort or a merge takes a declaration out of
// its place along with its own comments, as an Occupant, and fills another place with it. The loose
// comments, the semicolons and the other space stay behind.
import ./rules { Declaration }
import ./tokens { comments_in }
import ./whitespace { css_line_ends, spaces }

// A declaration as it was typed, and all of the text around it. The values shown are for `top`.
pub data Place {
  before: Str,       // " /*1*/\n  /*2*/\n  ", which is all since the brace or the place before
  declaration: Str,  // "top: /*3*/ 0"
  after: Str,        // " /*4*/; /*5*/", which is up to the last comment or semicolon on its line
}

// A declaration and its own comments, which go from one place to another together.
pub data Occupant {
  above: Text,             // "  /*2*/\n", which is always whole lines
  indent: Text,            // "  ", for when it needs a new line
  declaration: Text,       // "top: /*3*/ 0"
  before_semicolon: Text,  // " /*4*/"
  after_semicolon: Text,   // " /*5*/"
}

// Also returns what's left after the last place, which in the example is "\n  /*7*/\n".
pub fn split_into_places(body: Str) -> (List<Place>, Str) {
  var places = List<Place>(), rest = body
  loop {
    start = filler_size(rest)
    if start == rest.size { return (places, rest) }
    stop = tokens.find_outside(rest, start, ";") else rest.size
    end = start + without_final_filler(rest[start..stop]).size
    after = rest_of_line(rest[end..])
    places.push(Place { before: rest[..start], declaration: rest[start..end], after })
    rest = rest[end + after.size..]
  }
}

// The comments and semicolons that the text starts with, up to a declaration or the end of the
// line.
pub fn rest_of_line(css: Str) -> Str {
  filler_lines(css[..filler_size(css)])[0].trim_end_chars(spaces)
}

// *Filler* is space, comments and semicolons. This is how much of it the text starts with.
fn filler_size(css: Str) -> Size {
  var at = 0
  while at < css.size {
    token = tokens.next(css, at)
    if token.kind is not :space | :comment and css[at] != ';' { break }
    at = token.end
  }

  at
}

fn without_final_filler(css: Str) -> Str {
  var pieces = tokens.pieces(css)
  while pieces.last()?.kind is some(:space | :comment) { _ = pieces.pop() }
  css[..pieces.sum(piece => piece.text.size)]
}

// Each line but the last has its line end. One inside a comment doesn't count.
fn filler_lines(filler: Str) -> List<Str> {
  var lines = List<Str>(), start = 0, at = 0
  while at < filler.size {
    ends_line = whitespace.ends_line_at(filler, at, css_line_ends)
    at = if filler[at] == '/' { tokens.next(filler, at).end } else { at + 1 }
    if ends_line {
      lines.push(filler[start..at])
      start = at
    }
  }

  lines.push(filler[start..])
  lines
}

pub fn Place.text(self) -> Text { "{@before}{@declaration}{@after}" }

pub fn Place.parsed(self) -> Declaration {
  rules.parse_declaration(@declaration) else panic("the rule is understood")
}

pub fn Place.occupant(self) -> Occupant {
  before = @split_before()
  (before_semicolon, after_semicolon) = @following_comments()
  Occupant {
    above: before.comment_lines,
    indent: whitespace.leading_space(before.line_start),
    declaration: @declaration,
    before_semicolon,
    after_semicolon,
  }
}

// That's 1 for `top`, and 6 for `left`.
pub fn Place.loose_comments(self) -> List<Text> {
  before = @split_before()
  comments_in(before.other_lines) + comments_in(before.line_start)
}

pub fn Occupant.comments(self) -> List<Text> { comments_in(@above) + @comments_inside_or_after() }

pub fn Occupant.comments_inside_or_after(self) -> List<Text> {
  comments_in(@declaration) + comments_in(@before_semicolon) + comments_in(@after_semicolon)
}

// This place's text once it holds another declaration, with that one's comments.
pub fn Place.filled(self, arriving: Occupant, newline: Str) -> Text {
  after = "{arriving.before_semicolon}{@semicolons()}{arriving.after_semicolon}"
  "{@before_for(arriving, newline)}{arriving.declaration}{after}"
}

fn Place.before_for(self, arriving: Occupant, newline: Str) -> Text {
  own = @split_before()
  if own.other_lines.is_empty() and not arriving.above.is_empty() {
    // In the middle of a line, the comments would be read as belonging to something else.
    return "{own.line_start.trim_end_chars(spaces)}{newline}{arriving.above}{arriving.indent}"
  }

  "{own.other_lines}{arriving.above}{own.line_start}"
}

// A place's `before`, sorted into the lines that go with its declaration and what stays behind.
data SplitBefore {
  comment_lines: Text = "",  // "  /*2*/\n", the lines that have only comments
  other_lines: Text = "",    // " /*1*/\n"
  line_start: Text,          // "  " for `top`, and "  /*6*/ " for `left`
}

fn Place.split_before(self) -> SplitBefore {
  lines = filler_lines(@before)
  var split = SplitBefore { line_start: lines[lines.size - 1] }
  for at, line in lines[..lines.size - 1] {
    // The first is only the end of a line, which has the brace or another declaration.
    is_comment_line =
      at > 0 and line.trim_chars(spaces) != "" and tokens.find_outside(line, 0, ";") is none
    if is_comment_line { split.comment_lines.add(line) } else { split.other_lines.add(line) }
  }

  split
}

// The comments that go before the declaration's semicolon and after it, with the space before each.
fn Place.following_comments(self) -> (Text, Text) {
  parts = tokens.split_outside(@after, ";").map(part => "{part.trim_end_chars(spaces)}")
  if parts.size == 1 { ("", parts[0]) } else { (parts[0], parts[1..].join("")) }
}

// The semicolons on the declaration's line, with the space before each.
fn Place.semicolons(self) -> Text {
  parts = tokens.split_outside(@after, ";")
  parts[..parts.size - 1].map(part => "{part[part.trim_end_chars(spaces).size..]};").join("")
}
