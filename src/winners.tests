import ./helpers { read_items }

test "a shorthand is listed once, and says so if it only wins in part" {
  items = read_items(
    `p { color: red; overflow: auto; margin: 0 } .note { color: gray; overflow-x: clip }`
  )
  expect describe(items, 1) == [
    "color: gray  ← .note (#2)",
    "margin: 0  ← p (#1)",
    "overflow-x: clip  ← .note (#2)",
    "overflow: auto  ← p (#1), only for overflow-y",
  ]
}

expect describe(read_items(`h1 { top: 0 !important; top: 1px }`), 3)
  == ["top: 0 !important  ← h1 (#1)"]
