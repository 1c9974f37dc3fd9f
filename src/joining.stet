// Writes one rule to stand for two, keeping as much of their layout as it can. A comment stays with
// its declaration, and a loose one is put where it's still loose. layout.stet explains those terms.
import ./layout { Occupant, Place }
import ./rules { Declaration, Rule }
import ./sheets { Item }
import ./tokens { comments_in }
import ./whitespace { css_line_ends, file_line_ends, has_line_end, leading_space, spaces }

// Returns the text of a rule that has the declarations of both. They have the same selectors.
// A declaration that's overridden with another value stays, since an older browser may fall back on
// it.
pub fn join_bodies(upper: Item, lower: Item, newline: Str) -> Text {
  (head, upper_body) = sheets.head_and_body(upper.source)
  (lower_head, lower_body) = sheets.head_and_body(lower.source)

  // The later copy of a repeat is the one that counts, so the upper rule's is dropped.
  first = strip(upper_body, repeats: rule_of(lower).declarations)
  second = strip(lower_body, repeats: [])

  // On one line, a comment that starts the second part would follow the first part's declaration.
  is_tall = has_line_end(upper_body, css_line_ends)
    or has_line_end(lower_body, css_line_ends)
    or starts_with_comment(second.text)
  line_start = newline + (indent_of(upper_body) else indent_of(lower_body) else "  ")
  joined = if is_tall {
    end_to_end(first.text, second.text, before_each: line_start, ending: newline)
  } else {
    end_to_end(first.text, second.text, before_each: " ", ending: " ")
  }

  // The comments that were set aside go back only now. Who owns a comment depends on the lines and
  // semicolons around it, and joining has just changed those, so the places have to be found
  // afresh. The loose comments come last, since they go at the two ends of the finished body.
  commented = with_comments_of_repeats(joined, first.repeats, newline, dropped_from: :upper)
  opening = comments_in(lower_head) + first.opening + second.opening
  body = with_loose_comments(commented, opening, first.loose + second.loose, line_start)
  with_leads_and_trails("{head}\{{body}}", upper, lower)
}

// Makes one body of two, either of which may be empty.
fn end_to_end(first: Str, second: Str, before_each: Str, ending: Str) -> Text {
  var body = ""
  for part in [first, second] {
    text = terminated(part.trim_chars(spaces))
    if not text.is_empty() { body.add("{before_each}{text}") }
  }

  body + ending
}

// Returns the text of a rule that has the selectors of both. They have the same declarations.
pub fn join_selectors(upper: Item, lower: Item, newline: Str) -> Text {
  (upper_head, upper_body) = sheets.head_and_body(upper.source)
  (lower_head, lower_body) = sheets.head_and_body(lower.source)
  is_tall = has_line_end(upper_head.trim_chars(spaces), file_line_ends)
  separator = if is_tall { ",{newline}" } else { ", " }

  var head = "{upper_head.trim_chars(spaces)}", opening = List<Text>()
  for at, text in tokens.split_outside(lower_head, ",") {
    if rule_of(upper).selectors.has(rule_of(lower).selectors[at]) {
      opening.append(comments_in(text))
    } else {
      head.add("{separator}{text.trim_chars(spaces)}")
    }
  }

  // The upper body stays. All of the lower one is repeats, so only its comments are needed.
  second = strip(lower_body, repeats: rule_of(upper).declarations)
  line_start = newline + (indent_of(upper_body) else "  ")
  commented = with_comments_of_repeats(upper_body, second.repeats, newline, dropped_from: :lower)
  body = with_loose_comments(commented, opening + second.opening, second.loose, line_start)
  with_leads_and_trails("{head} \{{body}}", upper, lower)
}

fn rule_of(item: Item) -> read Rule {
  :rule(rule) = item.kind else panic("only rules are joined")
  rule
}

// Puts the comments that were above the two rules, and after them, around the new one.
fn with_leads_and_trails(source: Str, upper: Item, lower: Item) -> Text {
  "{upper.lead}{lower.lead}{source}{upper.trail}{lower.trail}"
}

// A body, and what was taken out of it to be put back once it's joined. Loose comments are taken
// out if they'd otherwise come to belong to a declaration. The values shown are for the example in
// layout.stet, if `top: 0` is a repeat.
data Stripped {
  text: Text = "",                              // "\n  /*6*/ left: 0;"
  repeats: Map<Declaration, Occupant> = Map(),  // those that have comments: `top`, with 2 to 5
  opening: List<Text> = [],                     // 1, which ends the opening brace's line
  loose: List<Text> = [],                       // 7, and any others in a repeat's place
}

fn strip(body: Str, repeats: [Declaration]) -> Stripped {
  var stripped = Stripped {}, rest = body
  brace_line = layout.rest_of_line(body)
  if starts_with_comment(body) and ends_line(body[brace_line.size..]) {
    stripped.opening = comments_in(brace_line)
    rest = body[brace_line.size..]
  }

  (places, closing) = layout.split_into_places(rest)
  for place in places {
    if repeats.has(place.parsed()) { stripped.drop(place) } else { stripped.text.add(place.text()) }
  }

  closing_comments = comments_in(closing)
  if closing_comments.is_empty() { stripped.text.add(closing) }
  stripped.loose.append(closing_comments)
  stripped
}

fn Stripped.drop(edit self, place: Place) {
  // One semicolon goes with it. Another may be what ends the declaration before.
  semicolons = tokens.split_outside(place.text(), ";").size - 1
  if semicolons > 1 { @text.add(";".repeat(semicolons - 1)) }
  @loose.append(place.loose_comments())

  var own = place.occupant()
  if own.comments().is_empty() { return }
  if @repeats.get(place.parsed()) is some(earlier) { own = combined(earlier, own) }
  @repeats[place.parsed()] = own
}

type Side = upper | lower

// Gives the comments of the repeats that were dropped from one rule to the copies in `body`.
fn with_comments_of_repeats(
  body: Str,
  repeats: Map<Declaration, Occupant>,
  newline: Str,
  dropped_from: Side,
) -> Text {
  (places, closing) = layout.split_into_places(body)
  declarations = places.map(place => place.parsed())
  var texts = places.map(place => place.text())
  for declaration, dropped in repeats {
    // If several copies stay, the one that was nearest gets the comments, which keeps their order.
    (at, both) = match dropped_from {
      :upper => {
        first = declarations.find(declaration) else panic("a repeat has a copy that stays")
        (first, combined(dropped, places[first].occupant()))
      }
      :lower => {
        last = declarations.find_last_where(each => each == declaration)
          else panic("a repeat has a copy that stays")
        (last, combined(places[last].occupant(), dropped))
      }
    }

    // The copy that stays keeps its spelling, unless there are comments inside either copy.
    spelling = places[at].declaration
    has_none_inside = comments_in(dropped.declaration + spelling).is_empty()
    arriving = if has_none_inside { Occupant { ..both, declaration: spelling } } else { both }
    texts[at] = places[at].filled(arriving, newline)
  }

  texts.join("") + closing
}

// One declaration with the comments of two copies, the earlier one's first. If the earlier one's
// are all above it, the later one's can stay as they are and still come second. Otherwise the
// later one's all go at the end of the line, since anywhere else they could come first.
fn combined(earlier: Occupant, later: Occupant) -> Occupant {
  if earlier.comments_inside_or_after().is_empty() {
    Occupant { ..later, above: earlier.above + later.above }
  } else {
    after_semicolon = earlier.after_semicolon + each_after(" ", later.comments())
    Occupant { ..earlier, after_semicolon }
  }
}

// Puts `opening` on the opening brace's line, and `loose` on lines of their own above the closing
// brace. If that brace doesn't start a line, those go with the others.
fn with_loose_comments(body: Str, opening: [Text], loose: [Text], line_start: Str) -> Text {
  start = layout.rest_of_line(body).size
  end = body.trim_end_chars(spaces).size
  (first, last) = if has_line_end(body[end..], css_line_ends) {
    (each_after(" ", opening), each_after(line_start, loose))
  } else {
    (each_after(" ", opening + loose), "")
  }

  "{body[..start]}{first}{body[start..end]}{last}{body[end..]}"
}

fn each_after(space: Str, comments: [Text]) -> Text {
  comments.map(comment => "{space}{comment}").join("")
}

fn starts_with_comment(body: Str) -> Bool { not comments_in(layout.rest_of_line(body)).is_empty() }

// Whether there's only space from here to the end of the line, or of the body.
fn ends_line(rest: Str) -> Bool {
  space = leading_space(rest)
  space.size == rest.size or has_line_end(space, css_line_ends)
}

// Adds a semicolon if the last declaration has none.
fn terminated(body: Str) -> Text {
  parts = tokens.split_outside(body, ";")
  if tokens.simplified(parts[parts.size - 1]) == "" { body } else { "{body};" }
}

// The indent of a body's second line, which is the first that starts inside the braces. An indent
// is what an editor shows, so these are the file's lines, and a form feed doesn't start one.
fn indent_of(body: Str) -> Text? {
  text = whitespace.as_lf(body)
  line = try text.lines().get(1)
  if line.is_blank() { none } else { leading_space(line) }
}
