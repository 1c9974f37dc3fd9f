import ./helpers { read_items, titles }

const css =
  `main {} /*==A*/ .note { top: 0 } /*==B*/ h1 {} /*==C*/ .warning { top: 1px } a[href] {}`

fn after(from: Size, direction: Direction, distance: Distance) -> Text {
  var items = read_items(css)
  journey = go(edit items, from, direction, distance)
  "{journey.position}: {titles(items)}"
}

fn measured(from: Size) -> (Size, Size, Size?, Size?) {
  reach = measure(read_items(css), from)
  (reach.top, reach.end, reach.above?.by, reach.below?.by)
}

test "a rule goes one place, or as far as it can" {
  expect after(2, :up, :one_step) == "1: main | .note | A | B | h1 | C | .warning | a[href]"
  expect after(2, :down, :all_the_way) == "5: main | A | B | h1 | C | .note | .warning | a[href]"
  expect after(0, :up, :one_step).starts_with("0: main")
}

test "a heading takes its section with it, and stays below the rules that have none" {
  traded = "main | B | h1 | A | .note | C | .warning | a[href]"
  expect after(1, :down, :all_the_way) == "3: {traded}"
  expect after(3, :up, :all_the_way) == "1: {traded}"
}

test "a reach ends at what can't be passed" {
  expect measured(2) == (0, 6, none, 6)
  expect measured(6) == (3, 7, 2, 7)
  expect measured(7) == (7, 8, 6, none)
  expect measured(3) == (1, 5, none, 5)
}
