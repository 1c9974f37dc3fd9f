import ./helpers { read_items }

// The winner of `top` on `main > p.note`.
fn winning_rule(css: Str) -> Size? { find_winner(read_items(css), Scene { element: 1 }, "top") }

test "the more specific selector wins, wherever it is" {
  expect winning_rule(`.note { top: 1px } main p { top: 2px } p { top: 3px }`) == 0
}

test "order settles a tie, between shorthands too" {
  expect winning_rule(`p { top: 1px } p { inset: 2px } h1 { top: 3px } p { left: 4px }`) == 1
}

test "an important declaration beats any other" {
  expect winning_rule(`p { top: 1px !important } main p.note { top: 2px }`) == 0
}

expect winning_rule(`h1 { top: 0 } p[lang] { top: 0 } /* p */`) is none
