import ./helpers { read_items, sample_page }
import ./offers
import ./sorting

// Merges the first rule with the last, and returns the sheet or else why that's unsafe.
fn merged(css: Str, likeness: Likeness) -> Text {
  var items = read_items(css)
  pair = Pair { first: 0, second: items.size - 1, likeness }
  match merge(edit items, pair, outline.parse(sample_page), "\n") {
    :met(_) => items.map(item => item.source).join(" ")
    :stopped(:kept) => "kept"
    :stopped(:change(change)) =>
      "{change.scene.element} {change.property} {change.from} {change.to}"
  }
}

test "the merged rule takes the first rule's place if it can" {
  expect merged(`p { top: 0 } h1 { top: 1px } p { left: 0 }`, :same_selectors)
    == `p { top: 0; left: 0; } h1 { top: 1px }`
}

test "or else the second's" {
  expect merged(`p { top: 0 } p, h1 { left: 1px } main {} p { left: 0 }`, :same_selectors)
    == `p, h1 { left: 1px } main {} p { top: 0; left: 0; }`
}

test "or else they meet in between" {
  css = `.note { top: 0 } .warning { left: 1px } .warning { top: 1px } .note { left: 0 }`
  expect merged(css, :same_selectors)
    == `.warning { left: 1px } .note { top: 0; left: 0; } .warning { top: 1px }`
}

test "a rule between them that ties with both stops it" {
  css = `.note { top: 0 } .warning { top: 1px; left: 1px } .note { left: 0 }`
  expect merged(css, :same_selectors) == "2 left 0 1px"
}

test "so does a rule that isn't understood" {
  expect merged(`p { top: 0 } @media print {} h1 { top: 0 }`, :same_declarations) == "kept"
}

test "each selector keeps its own specificity" {
  expect merged(`p { top: 0 } main p { top: 1px } .warning { top: 0 }`, :same_declarations)
    == `p, .warning { top: 0 } main p { top: 1px }`
}

test "an important declaration still wins over a later one" {
  expect merged(`p { top: 0 !important } p { top: 1px }`, :same_selectors)
    == `p { top: 0 !important; top: 1px; }`
}

test "the check on a merged rule notices one that does less, more or something else" {
  wrong = each(`p { top: 0 }`, `p, h1 { top: 0; left: 0 }`, `.note { top: 0; left: 0 }`, "/* */")
  items = read_items("p \{ top: 0 } p \{ left: 0 } p \{ top: 0; left: 0 }\n{wrong}")
  expect stands_for(items[2], items[0], items[1]) and not stands_for(items[3], items[0], items[1])
}

test "the check notices declarations in the wrong order, where no sample would show it" {
  items = read_items(`
    a { inset: 0; top: 1px } a { top: 2px; color: red }
    a { color: red; inset: 0; top: 1px; top: 2px }
    a { inset: 0; top: 2px; top: 1px; color: red }
    a { top: 1px; inset: 0; top: 2px; color: red }
    `)
  expect keeps_fallback_order(items[2], items[0], items[1])
  expect not keeps_fallback_order(items[each(3, 4)], items[0], items[1])
}

const heads = ["p", "a", "a, p", "P /*h*/,\na", "a,/*h*/a", "a, .note"]

const statements = [
  "top: 0;",
  "TOP:0 /*d*/;",
  "top: 1px;",
  "\n\ttop: 2px;",
  "inset: 0;",
  "top: 0 !important;",
  "--x: ';/*';",
  "/*d*/",
  ";",
]

type Picks = List<u8> where it.size <= 5
data Draft { head: u8, body: Picks, has_comments: Bool, drops_semicolon: Bool }

fn Draft.text(self) -> Text {
  body = @body.map(pick => statements[pick % statements.size]).join("")
  rule =
    "{heads[@head % heads.size]} \{{if @drops_semicolon { body.trim_suffix(";") } else { body }}}"
  if @has_comments { "/*l*/\n{rule} /*t*/" } else { rule }
}

// A check that failed would panic.
test "every merge that's offered passes the checks, and keeps each comment" (
  first: Draft,
  second: Draft,
) {
  alike =
    each(Draft { ..second, head: first.head }, Draft { ..second, body: first.body.reversed() })
  css = "{first.text()}\n{alike.text()}"
  for offer in offers.find(read_items(css)) {
    var items = read_items(css)
    expect merge(edit items, offer.pair, outline.parse(sample_page), "\n") == :met(0)
    expect ["/*h*/", "/*d*/", "/*l*/", "/*t*/"].all(comment => {
      items[0].text().count(comment) == css.count(comment)
    })
  }
}

// Each # becomes a comment with a number of its own, and each | a line break.
const befores = ["", " ", " ", "|  ", "|  ", "||\t", "|  #|  ", "|# #||", " #|", "|# ", "|; #|"]
const declared = ["top:0", "TOP: 0", "top:#0", "left:0", "left:|0 #", "color:red"]
const afters = [";", ";", ";;", "|;", "; #", "#;", " #; #", " #|;", "|#|;"]
const endings = ["", " ", "|", " #", "|#|", "|# "]

data Layout { statements: Statements, ending: u8, drops_semicolon: Bool }
type Statements = List<(u8, u8, u8)> where it.size <= 4

fn pick(choices: [Str], at: u8) -> Text { choices[at % choices.size] }

fn Layout.body(self) -> Text {
  text = @statements
    .map(
      ((before, own, after)) => pick(befores, before) + pick(declared, own) + pick(afters, after)
    )
    .join("")
  "\{{if @drops_semicolon { text.trim_suffix(";") } else { text[..] }}{pick(endings, @ending)}}"
}

fn numbered(pattern: Str) -> Text {
  parts = pattern.split('#').list()
  "{parts[0]}" + List.filled_by(parts.size - 1, at => "/*{at}*/{parts[at + 1]}").join("")
}

// A plain reading of whose comment is whose, which knows a declaration by its property. Each
// comment comes after that, or after "" if it has none, and those of one property are in order.
fn owners(css: Str) -> List<(Text, Text)> {
  var found = List<(Text, Text)>(), waiting = List<Text>(), latest = ""
  var spread = css.replace("/*", " /*").replace("*/", "*/ ").replace(":", ": ")
  for mark in [";", "\{", "}"] { spread = spread.replace(mark, " {mark} ") }
  for line in spread.lines() {
    words = line.words().map(word => "{word}")
    var owner = ""
    for word in words {
      if word.ends_with(":") {
        latest = word.lower_ascii()
        for comment in replace(edit waiting, []) { found.push((latest, comment)) }
      }

      if word.ends_with(":") or word == "0" { owner = latest }
      if word == "}" {
        owner = ""
        for comment in replace(edit waiting, []) { found.push(("", comment)) }
      }

      if not word.starts_with("/*") { continue }
      is_on_own_line = words.all(each => each.starts_with("/*"))
      if is_on_own_line { waiting.push(word) } else { found.push((owner, word)) }
    }
  }

  found.sorted_by(((owner, comment)) => (owner[..], if owner == "" { comment[..] } else { "" }))
}

test "in any layout, each comment keeps its declaration, and makes no difference to what's dropped" (
  first: Layout,
  second: Layout,
) {
  // This has the first one's declarations, in a layout that's drawn from the second.
  alike = List.filled_by(first.statements.size, at => {
    (before, _, after) = second.statements.get(at) else (1, 0, 0)
    (before, first.statements[at].1, after)
  })

  (head, body, likeness): (Str, Text, Likeness) = each(
    ("p #", second.body(), :same_selectors),
    ("p #, a ", Layout { ..second, statements: alike.reversed() }.body(), :same_declarations),
  )

  pattern = "p {first.body()}|{head}{body}".replace("|", "\n")
  after = merged(numbered(pattern), likeness)
  expect owners(after) == owners(numbered(pattern))
  expect read_items(after)[0].kind == read_items(merged(pattern.replace("#", ""), likeness))[0].kind
}

// The checks would panic if a comment changed its declaration.
test "a merge and then a sort pass their checks, whatever ends each line" (
  first: Layout,
  second: Layout,
  ends: (u8, u8, u8),
) {
  picks = [ends.0, ends.1, ends.2]
  var css = ""
  for at, line in numbered("p {first.body()} {each("p", "a")} {each(first, second).body()}")
      .split('|')
      .list() {
    css.add(line + pick(["\n", "\r", "\r\n", "\x0c"], picks[at % picks.size]))
  }

  var items = read_items(css)
  newline = each("\n", "\r")
  for offer in offers.find(items) {
    expect merge(edit items, offer.pair, outline.parse(sample_page), newline) == :met(0)
  }

  expect sorting.sort(edit items, 0, items.size, newline).refusals.is_empty()
}
