// A style sheet as a list of items that keep their own text, so that it's written as it was read.
import ./outline { Outline }
import ./rules { Obstacle, Rule }
import ./tokens
import ./whitespace { blanks, file_line_ends, has_blank_line, has_line_end, spaces }

pub type Kind =
  | rule(Rule)           // a rule that's understood
  | kept(Obstacle)       // a rule that isn't understood
  | heading(name: Text)  // a comment that starts a section
  | comment              // comments that aren't beside any rule

pub data Item {
  kind: Kind,
  gap: Text,        // the space before it, unless it's the first
  lead: Text = "",  // the comments just above a rule
  source: Text,
  trail: Text = "",  // the comments that end a rule's last line
}

// Items are shared, so that trying a move on a copy of the list is cheap.
pub type Entry = Frozen<Item>

// The text before the first item and after the last, and the line end to add where one is needed.
pub data Surroundings { opening: Text, closing: Text, newline: Text }

pub data Sheet { items: List<Entry>, surroundings: Surroundings }

const byte_order_mark = "\u{feff}"

const heading_decoration =
  ascii_set_where(byte => byte == '=' or blanks.has(byte) or file_line_ends.has(byte))

const at_rule_stops = ascii_set("\{;")

pub fn parse(css: Str, page: Outline) -> Sheet {
  newline = whitespace.newline_for(css)
  opening = css[..css.skip(css.size - css.trim_prefix(byte_order_mark).size, spaces)]
  var items = List<Entry>(), rest = css[opening.size..], gap = ""
  while not rest.is_empty() {
    item = parse_item(rest, gap, page)
    rest = rest[item.lead.size + item.source.size + item.trail.size..]
    gap = whitespace.leading_space(rest)
    rest = rest[gap.size..]
    items.push(Frozen.of(item))
  }

  // If the first item moves, it's spaced as the second was.
  if not items.is_empty() {
    usual_gap: Text = if items.size > 1 { items[1].gap } else { newline }
    items[0].edit_value(first => first.gap = usual_gap)
  }

  Sheet { items, surroundings: Surroundings { opening, closing: gap, newline } }
}

fn parse_item(css: Str, gap: Str, page: Outline) -> Item {
  if comment_at(css, 0) is some(comment) and heading_name(comment) is some(name) {
    return Item { kind: :heading(name), gap, source: comment }
  }

  var start = 0
  while comment_at(css, start) is some(comment) {
    end = start + comment.size
    start = css.skip(end, spaces)
    if start == css.size or has_blank_line(css[end..start]) or is_heading_at(css, start) {
      return Item { kind: :comment, gap, source: css[..end] }
    }
  }

  (lead, rest) = (css[..start], css[start..])
  size = rule_size(rest) else return Item { kind: :kept(:unfinished), gap, lead, source: rest }
  source = rest[..size]
  Item { kind: understand(source, page), gap, lead, source, trail: line_end_comments(rest[size..]) }
}

fn comment_at(css: Str, at: Size) -> Str? {
  if at == css.size { return none }
  token = tokens.next(css, at)
  if token.kind is :comment { css[at..token.end] } else { none }
}

// A heading is a comment that has one line of words, with == before or after them.
pub fn heading_name(comment: Str) -> Text? {
  inside = comment.trim_prefix("/*").trim_suffix("*/").trim()
  name = inside.trim_chars(heading_decoration)
  is_decorated = inside.starts_with("==") or inside.ends_with("==")
  is_one_line = not name.is_empty() and not has_line_end(name, file_line_ends)
  if is_decorated and is_one_line { name } else { none }
}

fn is_heading_at(css: Str, at: Size) -> Bool {
  comment_at(css, at) is some(comment) and heading_name(comment) is not none
}

// The comments that the text starts with, if nothing else is on their line.
fn line_end_comments(css: Str) -> Str {
  var end = 0
  while comment_at(css, css.skip(end, blanks)) is some(comment) and heading_name(comment) is none {
    end = css.skip(end, blanks) + comment.size
  }

  next = css.skip(end, blanks)
  if next == css.size or file_line_ends.has(css[next]) { css[..end] } else { "" }
}

fn is_at_rule(css: Str) -> Bool {
  css.starts_with("@") and tokens.is_name(css[1..tokens.next(css, 0).end])
}

// A semicolon can end an at-rule. Any other rule goes on to the end of its block.
fn rule_size(css: Str) -> Size? {
  stop = try tokens.find_outside(css, 0, if is_at_rule(css) { at_rule_stops } else { "\{" })
  if css[stop] == ';' { stop + 1 } else { (try tokens.find_outside(css, stop + 1, "}")) + 1 }
}

// Splits a rule that has a block into the text before its braces and the text between them.
pub fn head_and_body(source: Str) -> (Str, Str) {
  open = tokens.find_outside(source, 0, "\{") else panic("the rule has a block")
  (source[..open], source[open + 1..source.size - 1])
}

fn understand(source: Str, page: Outline) -> Kind {
  if is_at_rule(source) { return :kept(:at_rule) }
  (head, body) = head_and_body(source)
  rule = rules.parse(head, body, page) catch obstacle { return :kept(obstacle) }
  :rule(rule)
}

pub fn Item.is_heading(self) -> Bool { @kind is :heading(_) }

pub fn Item.is_kept(self) -> Bool { @kind is :kept(_) }

// The screen calls both of these a rule.
pub fn Item.is_rule_or_kept(self) -> Bool { @kind is :rule(_) | :kept(_) }

pub fn Item.matches_no_sample(self) -> Bool { @kind is :rule(rule) and rule.matches.is_empty() }

// A browser reads these differently when they're the first bytes of a file.
pub fn Item.is_special_at_start(self) -> Bool {
  @text().starts_with("@charset") or @text().starts_with(byte_order_mark)
}

pub fn Item.text(self) -> Text { "{@lead}{@source}{@trail}" }

// What the screen calls an item.
pub fn Item.title(self) -> Text {
  match @kind {
    :rule(rule) => rule.selector_text()
    :kept(_) => whitespace.collapsed(@source.cut('{').0)
    :heading(name) => name
    :comment => whitespace.collapsed(@source)
  }
}

pub fn render(items: [Entry], surroundings: Surroundings) -> Text {
  var css = surroundings.opening, trails = List<Span>()
  for at, item in items {
    if at > 0 {
      css.add(gap_between(items[at - 1].value, item.value, surroundings.newline))
    }

    css.add(item.text())
    if item.is_rule_or_kept() {
      trails.push(Span { start: css.size - item.trail.size, end: css.size })
    }
  }

  with_line_breaks(css + surroundings.closing, trails, surroundings.newline)
}

data Span { start: Size, end: Size }

// Ends the line after a rule's trail, even an empty one, wherever other comments would be read back
// as that trail. This can depend on several items that follow, so it looks at the finished text.
fn with_line_breaks(css: Str, trails: [Span], newline: Str) -> Text {
  var mended = "", copied = 0
  for Span { start, end } in trails {
    if line_end_comments(css[start..]) != css[start..end] {
      mended.add("{css[copied..end]}{newline}")
      copied = css.skip(end, blanks)
    }
  }

  mended + css[copied..]
}

// Without a blank line, a comment that stood alone would be read back as part of the next rule.
fn gap_between(above: Item, below: Item, newline: Str) -> Text {
  needs_blank_line = above.kind is :comment and not below.is_heading()
  if needs_blank_line and not has_blank_line(below.gap) { newline.repeat(2) } else { below.gap }
}

// Whether this text is read as just these rules, comments and headings, in this order, with each
// rule's comments its own. Only the space between them may differ.
pub fn reads_as(css: Str, items: [Entry], page: Outline) -> Bool {
  reread = parse(css, page).items
  reread.size == items.size and every at in 0..items.size {
    reread[at].kind == items[at].kind
      and reread[at].lead == items[at].lead
      and reread[at].source == items[at].source
      and reread[at].trail == items[at].trail
  }
}
