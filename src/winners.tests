import ./helpers { position_in, read_items }
import ./model { Line }
import ./outline

test "a shorthand is listed once, and says so if it only wins in part" {
  items = read_items(
    `p { color: red; overflow: auto; margin: 0 } .note { color: gray; overflow-x: clip }`
  )
  expect describe(items, 1) == [
    "color: gray  ← .note (#2)",
    "margin: 0  ← p (#1)",
    "overflow-x: clip  ← .note (#2)",
    "overflow: auto  ← p (#1), only for overflow-y",
  ]
}

expect describe(read_items(`h1 { top: 0 !important; top: 1px }`), 3)
  == ["top: 0 !important  ← h1 (#1)"]

test "a box's values come under its name, if it has any" {
  expect describe(read_items(`h1::after { top: 0 } h1 { top: 1px } p::before { top: 2px }`), 3)
    == ["top: 1px  ← h1 (#2)", "::after", "  top: 0  ← h1::after (#1)"]
}

type Lines = List<Line> where 1 <= it.size <= 6

test "a sample's list is what a browser would use, or else it begins with a warning" (
  generated: Lines,
  pick: u8,
) {
  lines = List.filled_by(generated.size, at => Line { ..generated[at], shape: 0 }.text(at))

  // A browser makes the same of this rule as before, but the program no longer understands it.
  var disguised = copy lines
  edit rule = disguised[position_in(lines, pick)]
  rule = each(
    "@media all \{ {rule} }",
    "[unused], {rule}",
    rule.replace("}", "; -webkit-appearance: none }"),
  )

  page = outline.parse(model.page)
  for element in 0..page.elements.size {
    whole = describe(sheets.parse(lines.join("\n"), page).items, element)
    listed = describe(sheets.parse(disguised.join("\n"), page).items, element)
    expect not whole[0].contains("may override")
    expect listed == whole or listed[0].contains("may override")
  }
}
