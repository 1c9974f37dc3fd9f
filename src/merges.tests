import ./drafts { Draft, numbered }
import ./helpers { choose, lined, read_items, sample_page }
import ./offers
import ./sorting

// Merges the first rule with the last, and returns the sheet or else why that's unsafe.
fn merged(css: Str, likeness: Likeness) -> Text {
  var items = read_items(css)
  pair = Pair { first: 0, second: items.size - 1, likeness }
  match merge(edit items, pair, outline.parse(sample_page), "\n") {
    :met(_) => items.map(item => item.source).join(" ")
    :stopped(:kept) => "kept"
    :stopped(:change(change)) =>
      "{change.scene.element} {change.property} {change.from} {change.to}"
  }
}

test "the merged rule takes the first rule's place if it can" {
  expect merged(`p { top: 0 } h1 { top: 1px } p { left: 0 }`, :same_selectors)
    == `p { top: 0; left: 0; } h1 { top: 1px }`
}

test "the merged rule takes the second rule's place if it can't take the first's" {
  expect merged(`p { top: 0 } p, h1 { left: 1px } main {} p { left: 0 }`, :same_selectors)
    == `p, h1 { left: 1px } main {} p { top: 0; left: 0; }`
}

test "two rules meet in between if neither can reach the other" {
  css = `.note { top: 0 } .warning { left: 1px } .warning { top: 1px } .note { left: 0 }`
  expect merged(css, :same_selectors)
    == `.warning { left: 1px } .note { top: 0; left: 0; } .warning { top: 1px }`
}

test "a merge is stopped by a rule in between that ties with both" {
  css = `.note { top: 0 } .warning { top: 1px; left: 1px } .note { left: 0 }`
  expect merged(css, :same_selectors) == "2 left 0 1px"
}

test "a merge is stopped by a rule in between that isn't understood" {
  expect merged(`p { top: 0 } @media print {} h1 { top: 0 }`, :same_declarations) == "kept"
}

test "each selector keeps its own specificity in a merged rule" {
  expect merged(`p { top: 0 } main p { top: 1px } .warning { top: 0 }`, :same_declarations)
    == `p, .warning { top: 0 } main p { top: 1px }`
}

test "an important declaration still wins over a later one in a merged rule" {
  expect merged(`p { top: 0 !important } p { top: 1px }`, :same_selectors)
    == `p { top: 0 !important; top: 1px; }`
}

test "the check on a merged rule notices one that does less, more or something else" {
  wrong = each(`p { top: 0 }`, `p, h1 { top: 0; left: 0 }`, `.note { top: 0; left: 0 }`, "/* */")
  items = read_items("p \{ top: 0 } p \{ left: 0 } p \{ top: 0; left: 0 }\n{wrong}")
  expect stands_for(items[2], items[0], items[1]) and not stands_for(items[3], items[0], items[1])
}

test "the check on a merged rule notices a wrong order, where no sample would show it" {
  items = read_items(`
    a { inset: 0; top: 1px } a { top: 2px; color: red }
    a { color: red; inset: 0; top: 1px; top: 2px }
    a { inset: 0; top: 2px; top: 1px; color: red }
    a { top: 1px; inset: 0; top: 2px; color: red }
    `)
  expect keeps_fallback_order(items[2], items[0], items[1])
  expect not keeps_fallback_order(items[each(3, 4)], items[0], items[1])
}

// Some of these override others. The empty one leaves a stray semicolon, and comments on their own.
const competing = [
  "top: 0", "TOP:0", "top: 1px", "top: 2px", "inset: 0", "top: 0 !important", "--x: ';/*'", "",
]

// A check that failed would panic.
test "every merge that's offered passes the checks, and keeps each comment" (
  first: Draft,
  second: Draft,
) {
  declarations = first.declarations(competing)
  alike = each(
    Draft { ..second, head: first.head }.rule(second.declarations(competing)),
    second.rule(declarations),
    second.rule(declarations.reversed()),
  )

  pattern = lined("{first.rule(declarations)}|{alike}")
  css = each(numbered(pattern), pattern.replace("#", "/*0*/"))
  for offer in offers.find(read_items(css)) {
    var items = read_items(css)
    expect merge(edit items, offer.pair, outline.parse(sample_page), "\n") == :met(0)
    for number in 0..pattern.count("#") {
      expect items[0].text().count("/*{number}*/") == css.count("/*{number}*/")
    }
  }
}

// Each property has one value here, so these are the same declarations in any order.
const repeating = ["top:0", "TOP: 0", "top:#0", "left:0", "left:|0 #", "color:red"]

fn owners(css: Str) -> List<(Text, Text)> {
  drafts.comments_by_owner(css).map(each => (copy each.owner, copy each.comment))
}

test "in a merge, each comment keeps its declaration, and makes no difference to what's dropped" (
  first: Draft,
  second: Draft,
) {
  declarations = first.declarations(repeating)
  (head, block, likeness): (Str, Text, Likeness) = each(
    ("p #", second.block(second.declarations(repeating)), :same_selectors),
    ("p #, a ", second.block(declarations.reversed()), :same_declarations),
  )

  pattern = lined("p {first.block(declarations)}|{head}{block}")
  after = merged(numbered(pattern), likeness)
  expect owners(after) == owners(numbered(pattern))
  expect read_items(after)[0].kind == read_items(merged(pattern.replace("#", ""), likeness))[0].kind
}

// The checks would panic if a comment changed its declaration.
test "a merge and then a sort pass their checks, whatever ends each line" (
  first: Draft,
  second: Draft,
  ends: [u8; 3],
) {
  blocks = [first, second].map(draft => draft.block(draft.declarations(repeating)))
  pattern = "p {blocks[0]} {each("p", "a")} {blocks[each(0, 1)]}"
  var css = ""
  for at, line in numbered(pattern).split('|').list() {
    css.add(line + choose(["\n", "\r", "\r\n", "\x0c"], choose(ends, at)))
  }

  var items = read_items(css)
  newline = each("\n", "\r")
  for offer in offers.find(items) {
    expect merge(edit items, offer.pair, outline.parse(sample_page), newline) == :met(0)
  }

  expect sorting.sort(edit items, 0, items.size, newline).refusals.is_empty()
}
