import ./helpers { read_items, sample_page }

// Merges the first rule with the last, and returns the sheet or else why that's unsafe.
fn merged(css: Str, likeness: Likeness) -> Text {
  var items = read_items(css)
  pair = Pair { first: 0, second: items.size - 1, likeness }
  match merge(edit items, pair, outline.parse(sample_page), "\n") {
    :met(_) => items.map(item => item.source).join(" ")
    :stopped(:kept) => "kept"
    :stopped(:change(change)) => "{change.element} {change.property} {change.from} {change.to}"
  }
}

test "the merged rule takes the first rule's place if it can" {
  expect merged(`p { top: 0 } h1 { top: 1px } p { left: 0 }`, :same_selectors)
    == `p { top: 0; left: 0; } h1 { top: 1px }`
}

test "or else the second's" {
  expect merged(`p { top: 0 } p, h1 { left: 1px } main {} p { left: 0 }`, :same_selectors)
    == `p, h1 { left: 1px } main {} p { top: 0; left: 0; }`
}

test "or else they meet in between" {
  css = `.note { top: 0 } .warning { left: 1px } .warning { top: 1px } .note { left: 0 }`
  expect merged(css, :same_selectors)
    == `.warning { left: 1px } .note { top: 0; left: 0; } .warning { top: 1px }`
}

test "a rule between them that ties with both stops it" {
  css = `.note { top: 0 } .warning { top: 1px; left: 1px } .note { left: 0 }`
  expect merged(css, :same_selectors) == "2 left 0 1px"
}

test "so does a rule that isn't understood" {
  expect merged(`p { top: 0 } @media print {} h1 { top: 0 }`, :same_declarations) == "kept"
}

test "each selector keeps its own specificity" {
  expect merged(`p { top: 0 } main p { top: 1px } .warning { top: 0 }`, :same_declarations)
    == `p, .warning { top: 0 } main p { top: 1px }`
}

test "an important declaration still wins over a later one" {
  expect merged(`p { top: 0 !important } p { top: 1px }`, :same_selectors)
    == `p { top: 0 !important; top: 1px; }`
}

test "the check on a merged rule notices one that does less, more or something else" {
  wrong = each(`p { top: 0 }`, `p, h1 { top: 0; left: 0 }`, `.note { top: 0; left: 0 }`, "/* */")
  items = read_items("p \{ top: 0 } p \{ left: 0 } p \{ top: 0; left: 0 }\n{wrong}")
  expect stands_for(items[2], items[0], items[1]) and not stands_for(items[3], items[0], items[1])
}
