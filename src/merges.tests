import ./helpers { read_items, sample_page }
import ./offers

// Merges the first rule with the last, and returns the sheet or else why that's unsafe.
fn merged(css: Str, likeness: Likeness) -> Text {
  var items = read_items(css)
  pair = Pair { first: 0, second: items.size - 1, likeness }
  match merge(edit items, pair, outline.parse(sample_page), "\n") {
    :met(_) => items.map(item => item.source).join(" ")
    :stopped(:kept) => "kept"
    :stopped(:change(change)) =>
      "{change.scene.element} {change.property} {change.from} {change.to}"
  }
}

test "the merged rule takes the first rule's place if it can" {
  expect merged(`p { top: 0 } h1 { top: 1px } p { left: 0 }`, :same_selectors)
    == `p { top: 0; left: 0; } h1 { top: 1px }`
}

test "or else the second's" {
  expect merged(`p { top: 0 } p, h1 { left: 1px } main {} p { left: 0 }`, :same_selectors)
    == `p, h1 { left: 1px } main {} p { top: 0; left: 0; }`
}

test "or else they meet in between" {
  css = `.note { top: 0 } .warning { left: 1px } .warning { top: 1px } .note { left: 0 }`
  expect merged(css, :same_selectors)
    == `.warning { left: 1px } .note { top: 0; left: 0; } .warning { top: 1px }`
}

test "a rule between them that ties with both stops it" {
  css = `.note { top: 0 } .warning { top: 1px; left: 1px } .note { left: 0 }`
  expect merged(css, :same_selectors) == "2 left 0 1px"
}

test "so does a rule that isn't understood" {
  expect merged(`p { top: 0 } @media print {} h1 { top: 0 }`, :same_declarations) == "kept"
}

test "each selector keeps its own specificity" {
  expect merged(`p { top: 0 } main p { top: 1px } .warning { top: 0 }`, :same_declarations)
    == `p, .warning { top: 0 } main p { top: 1px }`
}

test "an important declaration still wins over a later one" {
  expect merged(`p { top: 0 !important } p { top: 1px }`, :same_selectors)
    == `p { top: 0 !important; top: 1px; }`
}

test "the check on a merged rule notices one that does less, more or something else" {
  wrong = each(`p { top: 0 }`, `p, h1 { top: 0; left: 0 }`, `.note { top: 0; left: 0 }`, "/* */")
  items = read_items("p \{ top: 0 } p \{ left: 0 } p \{ top: 0; left: 0 }\n{wrong}")
  expect stands_for(items[2], items[0], items[1]) and not stands_for(items[3], items[0], items[1])
}

test "the check notices declarations in the wrong order, where no sample would show it" {
  items = read_items(`
    a { inset: 0; top: 1px } a { top: 2px; color: red }
    a { color: red; inset: 0; top: 1px; top: 2px }
    a { inset: 0; top: 2px; top: 1px; color: red }
    a { top: 1px; inset: 0; top: 2px; color: red }
    `)
  expect keeps_fallback_order(items[2], items[0], items[1])
  expect not keeps_fallback_order(items[each(3, 4)], items[0], items[1])
}

const heads = ["p", "a", "a, p", "P /*h*/,\na", "a,/*h*/a", "a, .note"]

const statements = [
  "top: 0;",
  "TOP:0 /*d*/;",
  "top: 1px;",
  "\n\ttop: 2px;",
  "inset: 0;",
  "top: 0 !important;",
  "--x: ';/*';",
  "/*d*/",
  ";",
]

type Picks = List<u8> where it.size <= 5
data Draft { head: u8, body: Picks, has_comments: Bool, drops_semicolon: Bool }

fn Draft.text(self) -> Text {
  body = @body.map(pick => statements[pick % statements.size]).join("")
  rule =
    "{heads[@head % heads.size]} \{{if @drops_semicolon { body.trim_suffix(";") } else { body }}}"
  if @has_comments { "/*l*/\n{rule} /*t*/" } else { rule }
}

// A check that failed would panic.
test "every merge that's offered passes the checks, and keeps each comment" (
  first: Draft,
  second: Draft,
) {
  alike =
    each(Draft { ..second, head: first.head }, Draft { ..second, body: first.body.reversed() })
  css = "{first.text()}\n{alike.text()}"
  for offer in offers.find(read_items(css)) {
    var items = read_items(css)
    expect merge(edit items, offer.pair, outline.parse(sample_page), "\n") == :met(0)
    expect ["/*h*/", "/*d*/", "/*l*/", "/*t*/"].all(comment => {
      items[0].text().count(comment) == css.count(comment)
    })
  }
}
