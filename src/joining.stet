// Writes one rule to stand for two, keeping their comments and as much of their layout as it can.
import ./rules { Rule }
import ./selectors { spaces }
import ./sheets { Item }
import ./tokens { comments_in }

// Returns the text of a rule that has the declarations of both. They have the same selectors.
pub fn join_bodies(upper: Item, lower: Item, newline: Str) -> Text {
  (head, upper_body) = sheets.head_and_body(upper.source)
  (lower_head, lower_body) = sheets.head_and_body(lower.source)
  parts: List<Text> = [without_repeats(upper_body, rule_of(lower)), lower_body]
  is_tall = upper_body.has('\n') or lower_body.has('\n')
  line_start = newline + (indent_of(upper_body) else indent_of(lower_body) else "  ")

  var body = ""
  for part in parts + comments_in(lower_head) {
    text = terminated(part.trim_chars(spaces))
    if not text.is_empty() { body.add("{if is_tall { line_start } else { " " }}{text}") }
  }

  body.add(if is_tall { newline } else { " " })
  with_outer_comments("{head}\{{body}}", upper, lower)
}

// Returns the text of a rule that has the selectors of both. They have the same declarations.
pub fn join_selectors(upper: Item, lower: Item, newline: Str) -> Text {
  (upper_head, body) = sheets.head_and_body(upper.source)
  (lower_head, lower_body) = sheets.head_and_body(lower.source)
  separator = if upper_head.trim_chars(spaces).has('\n') { ",{newline}" } else { ", " }

  var head = "{upper_head.trim_chars(spaces)}", comments = comments_in(lower_body)
  for at, text in tokens.split_outside(lower_head, ",") {
    if rule_of(upper).selectors.has(rule_of(lower).selectors[at]) {
      comments.append(comments_in(text))
    } else {
      head.add("{separator}{text.trim_chars(spaces)}")
    }
  }

  content = body.trim_end_chars(spaces)
  notes = comments.map(comment => " {comment}").join("")
  with_outer_comments("{head} \{{content}{notes}{body[content.size..]}}", upper, lower)
}

fn rule_of(item: Item) -> read Rule {
  :rule(rule) = item.kind else panic("only rules are joined")
  rule
}

fn with_outer_comments(source: Str, upper: Item, lower: Item) -> Text {
  "{upper.lead}{lower.lead}{source}{upper.trail}{lower.trail}"
}

// Drops what `later` says again. A declaration that it overrides with another value stays, since
// an older browser may fall back on it.
fn without_repeats(body: Str, later: Rule) -> Text {
  tokens.split_outside(body, ";")
    .filter(text => {
      is_repeated = rules.parse_declaration(text) is some(own) and later.declarations.has(own)
      not is_repeated or not comments_in(text).is_empty()
    })
    .join(";")
}

// Adds a semicolon if the last declaration has none.
fn terminated(body: Str) -> Text {
  parts = tokens.split_outside(body, ";")
  if tokens.simplified(parts[parts.size - 1]) == "" { body } else { "{body};" }
}

// The indent of a body's second line, which is the first that starts inside the braces.
fn indent_of(body: Str) -> Str? {
  line = try body.lines().get(1)
  if line.is_blank() { none } else { line[..line.skip(0, spaces)] }
}
