import ./helpers { read_items }

fn trip(css: Str, from: Size, to: Size) -> Trip {
  var items = read_items(css)
  travel(edit items, from, to)
}

fn stopped(reached: Size, element: Size, property: Str, from: Str, to: Str) -> Trip {
  Trip { reached, stop: :change(Change { scene: Scene { element }, property, from, to }) }
}

test "a rule goes past others that match other elements or set other properties" {
  var items = read_items(`p { top: 0 } h1 { top: 1px } p { left: 1px }`)
  expect travel(edit items, 0, 2) == Trip { reached: 2, stop: none }
  expect items.map(item => item.source) == [`h1 { top: 1px }`, `p { left: 1px }`, `p { top: 0 }`]
}

test "a rule stops at a tie that it would turn around, from either side" {
  css = `.note { color: gray } h1 { color: blue } .warning { color: red }`
  expect trip(css, 0, 2) == stopped(1, 2, "color", "red", "gray")
  expect trip(css, 2, 0) == stopped(1, 2, "color", "red", "gray")
}

test "order doesn't matter between different ranks or equal values" {
  other = each(`.note { top: 1px }`, `p { top: 1px !important }`, `p { inset: 0 1px }`)
  expect trip("p \{ top: 0 } {other}", 0, 1).stop is none
}

test "a tie doesn't matter where a third rule wins anyway" {
  expect trip(`.note { top: 0 } p { top: 1px } p { top: 2px }`, 1, 2).stop is none
  expect trip(`p { top: 1px } p { top: 2px } p { top: 0 }`, 0, 1).stop is none
}

test "a third rule only hides a tie if it wins on every element, which an earlier tie doesn't" {
  expect trip(`.warning { top: 0 } p { top: 1px } p { top: 2px }`, 1, 2)
    == stopped(1, 1, "top", "2px", "1px")
  expect trip(`p { top: 0 } p { top: 1px } p { top: 2px }`, 1, 2).stop is not none
}

test "a shorthand competes with its longhands" {
  expect trip(`h1 { margin: 0 } h1 { margin-left: 1em }`, 1, 0)
    == stopped(1, 3, "margin-left", "1em", "0")
}

test "a shorthand competes with its longhands even if a minifier has run its values together" {
  // The right margin is -15px in the first rule.
  expect trip(`h1{margin:0-15px 10px} h1{margin-right:10px}`, 0, 1).stop is not none
}

test "nothing passes a rule that isn't understood, and it stays where it is" {
  css = `p { top: 0 } h1 { top: 0 } a[href] { left: 0 } main {}`
  expect trip(css, 0, 3) == Trip { reached: 1, stop: :kept }
  expect trip(css, 3, 0) == Trip { reached: 3, stop: :kept }
  expect trip(css, 2, each(0, 3)) == Trip { reached: 2, stop: :kept }
}
