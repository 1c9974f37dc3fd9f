// Writes one rule to stand for two, keeping as much of their layout as it can. A comment stays with
// its declaration, and one that has none is put where it still has none.
import ./layout { Occupant, Place }
import ./rules { Declaration, Rule }
import ./sheets { Item }
import ./tokens { comments_in }
import ./whitespace { css_line_ends, file_line_ends, has_line_end, leading_space, spaces }

// Returns the text of a rule that has the declarations of both. They have the same selectors.
// A declaration that's overridden with another value stays, since an older browser may fall back on
// it.
pub fn join_bodies(upper: Item, lower: Item, newline: Str) -> Text {
  (head, upper_body) = sheets.head_and_body(upper.source)
  (lower_head, lower_body) = sheets.head_and_body(lower.source)
  first = take_apart(upper_body, repeats: rule_of(lower).declarations)
  second = take_apart(lower_body, repeats: [])

  // On one line, a comment that starts the second part would follow the first part's declaration.
  is_tall = has_line_end(upper_body, css_line_ends)
    or has_line_end(lower_body, css_line_ends)
    or starts_with_comment(second.text)
  line_start = newline + (indent_of(upper_body) else indent_of(lower_body) else "  ")

  var body = ""
  for part in [first.text[..], second.text[..]] {
    text = terminated(part.trim_chars(spaces))
    if not text.is_empty() { body.add("{if is_tall { line_start } else { " " }}{text}") }
  }

  body.add(if is_tall { newline } else { " " })
  body = with_comments_of(first.repeats, :upper, body, newline)
  opening = comments_in(lower_head) + first.opening + second.opening
  body = with_loose_comments(body, opening, first.loose + second.loose, line_start)
  with_outer_comments("{head}\{{body}}", upper, lower)
}

// Returns the text of a rule that has the selectors of both. They have the same declarations.
pub fn join_selectors(upper: Item, lower: Item, newline: Str) -> Text {
  (upper_head, upper_body) = sheets.head_and_body(upper.source)
  (lower_head, lower_body) = sheets.head_and_body(lower.source)
  is_tall = has_line_end(upper_head.trim_chars(spaces), file_line_ends)
  separator = if is_tall { ",{newline}" } else { ", " }

  var head = "{upper_head.trim_chars(spaces)}", opening = List<Text>()
  for at, text in tokens.split_outside(lower_head, ",") {
    if rule_of(upper).selectors.has(rule_of(lower).selectors[at]) {
      opening.append(comments_in(text))
    } else {
      head.add("{separator}{text.trim_chars(spaces)}")
    }
  }

  second = take_apart(lower_body, repeats: rule_of(upper).declarations)
  line_start = newline + (indent_of(upper_body) else "  ")
  var body = with_comments_of(second.repeats, :lower, upper_body, newline)
  body = with_loose_comments(body, opening + second.opening, second.loose, line_start)
  with_outer_comments("{head} \{{body}}", upper, lower)
}

fn rule_of(item: Item) -> read Rule {
  :rule(rule) = item.kind else panic("only rules are joined")
  rule
}

fn with_outer_comments(source: Str, upper: Item, lower: Item) -> Text {
  "{upper.lead}{lower.lead}{source}{upper.trail}{lower.trail}"
}

// What's left of a rule's body, and what was taken out of it. The comments in `opening` and `loose`
// belong to no declaration, but might come to if they were left among the others.
data Parts {
  text: Text = "",
  repeats: Map<Declaration, Occupant> = Map(),  // only those that have comments
  opening: List<Text> = [],                     // the comments that end the opening brace's line
  loose: List<Text> = [],
}

fn take_apart(body: Str, repeats: [Declaration]) -> Parts {
  var parts = Parts {}, rest = body
  brace_line = layout.rest_of_line(body)
  if starts_with_comment(body) and ends_line(body[brace_line.size..]) {
    parts.opening = comments_in(brace_line)
    rest = body[brace_line.size..]
  }

  (places, closing) = layout.split_into_places(rest)
  for place in places {
    if repeats.has(place.parsed()) { parts.drop(place) } else { parts.text.add(place.text()) }
  }

  closing_comments = comments_in(closing)
  if closing_comments.is_empty() { parts.text.add(closing) }
  parts.loose.append(closing_comments)
  parts
}

fn Parts.drop(edit self, place: Place) {
  // One semicolon goes with it. Another may be what ends the declaration before.
  semicolons = tokens.split_outside(place.text(), ";").size - 1
  if semicolons > 1 { @text.add(";".repeat(semicolons - 1)) }
  @loose.append(place.loose_comments())

  var own = place.occupant()
  if own.comments().is_empty() { return }
  if @repeats.get(place.parsed()) is some(earlier) { own = combined(earlier, own) }
  @repeats[place.parsed()] = own
}

type Side = upper | lower

// Gives the comments of the repeats that were dropped from one side to the copies in `body`.
fn with_comments_of(
  repeats: Map<Declaration, Occupant>,
  side: Side,
  body: Str,
  newline: Str,
) -> Text {
  (places, closing) = layout.split_into_places(body)
  declarations = places.map(place => place.parsed())
  var texts = places.map(place => place.text())
  for declaration, dropped in repeats {
    // If several copies stay, choosing the nearest keeps their comments in order.
    nearest = match side {
      :upper => declarations.find(declaration)
      :lower => declarations.find_last_where(each => each == declaration)
    }

    at = nearest else panic("a repeat has a copy that stays")
    own = places[at].occupant()
    var both = if side is :upper { combined(dropped, own) } else { combined(own, dropped) }
    if comments_in(dropped.declaration + own.declaration).is_empty() {
      both.declaration = own.declaration  // The copy that stays keeps its spelling.
    }

    texts[at] = places[at].filled(both, newline)
  }

  texts.join("") + closing
}

// One declaration with the comments of two copies, the earlier one's first.
fn combined(earlier: Occupant, later: Occupant) -> Occupant {
  if earlier.comments() == comments_in(earlier.above) {
    Occupant { ..later, above: earlier.above + later.above }
  } else {
    Occupant {
      ..earlier,
      after_semicolon: earlier.after_semicolon + each_after(" ", later.comments()),
    }
  }
}

// Puts `opening` on the opening brace's line, and `loose` on lines of their own above the closing
// brace. If that brace doesn't start a line, those go with the others.
fn with_loose_comments(body: Str, opening: [Text], loose: [Text], line_start: Str) -> Text {
  start = layout.rest_of_line(body).size
  end = body.trim_end_chars(spaces).size
  (first, last) = if has_line_end(body[end..], css_line_ends) {
    (each_after(" ", opening), each_after(line_start, loose))
  } else {
    (each_after(" ", opening + loose), "")
  }

  "{body[..start]}{first}{body[start..end]}{last}{body[end..]}"
}

fn each_after(space: Str, comments: [Text]) -> Text {
  comments.map(comment => "{space}{comment}").join("")
}

fn starts_with_comment(body: Str) -> Bool { not comments_in(layout.rest_of_line(body)).is_empty() }

// Whether there's only space from here to the end of the line, or of the body.
fn ends_line(rest: Str) -> Bool {
  space = leading_space(rest)
  space.size == rest.size or has_line_end(space, css_line_ends)
}

// Adds a semicolon if the last declaration has none.
fn terminated(body: Str) -> Text {
  parts = tokens.split_outside(body, ";")
  if tokens.simplified(parts[parts.size - 1]) == "" { body } else { "{body};" }
}

// The indent of a body's second line, which is the first that starts inside the braces. An indent
// is what an editor shows, so these are the file's lines, and a form feed doesn't start one.
fn indent_of(body: Str) -> Text? {
  text = whitespace.as_lf(body)
  line = try text.lines().get(1)
  if line.is_blank() { none } else { leading_space(line) }
}
