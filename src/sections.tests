import ./helpers { read_items, titles }
import ./standings

const css = `main {} /*==A*/ .note { top: 0 } /*==B*/ h1 {} .warning { top: 1px } /*==C*/ p {}`

fn gathered(from: Size, section: Size) -> Text {
  var items = read_items(css)
  trip = gather(edit items, from, all(items)[section])
  if trip.stop is none { return "{trip.reached}: {titles(items)}" }
  expect items == read_items(css)
  "refused"
}

test "each heading starts a section, and the items above the first are in none" {
  items = read_items(css)
  expect all(items).map(section => (section.start, section.end)) == [(1, 3), (3, 6), (6, 8)]
  expect around(items, 0) is none and around(items, 5) == Section { start: 3, end: 6 }
}

test "a rule is gathered at the end of a section, from either side" {
  expect gathered(0, 1) == "5: A | .note | B | h1 | .warning | main | C | p"
  expect gathered(7, 0) == "3: main | A | .note | p | B | h1 | .warning | C"
}

test "a rule that can't reach a section's end goes as far in as it can" {
  expect gathered(2, 1) == "4: main | A | B | h1 | .note | .warning | C | p"
}

test "a rule that can't get into a section stays where it was" {
  expect gathered(2, 2) == "refused"
}

fn try_trade(edit items: List<Entry>, upper: Section, lower: Section) -> Stop? {
  won = standings.properties_won(items)
  trade(edit items, upper, lower, won[lower.start..lower.end])
}

test "sections trade places whole or not at all" {
  var items = read_items(css)
  found = all(items)
  expect try_trade(edit items, found[0], found[1]) is some(:change(_)) and items == read_items(css)
  expect try_trade(edit items, found[1], found[2]) is none
  expect titles(items) == "main | A | .note | C | p | B | h1 | .warning"
}

test "a heading is added and removed" {
  var items = read_items(`p {} h1 {}`)
  add_heading(edit items, 1, new_heading("Titles", "\n") else panic("it's a fine name"))
  expect items[1].source == "/* == Titles == */" and titles(items) == "p | Titles | h1"
  remove_heading(edit items, 1)
  expect items == read_items(`p {} h1 {}`)
}

test "a name can't break out of its comment" {
  expect new_heading(each("", "==", "a */ p \{ top: 0 } /*", "a\nb", "a ="), "\n") is none
}

test "any name that's accepted is read back as that heading" (name: Text) {
  heading = new_heading(name, "\n") else return
  expect read_items(heading.source).map(item => item.kind) == [:heading(name)]
}
