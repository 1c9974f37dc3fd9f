import ./helpers { read_items }

fn listed(css: Str) -> List<Text> {
  find(read_items(css)).map(offer => {
    Offer { pair, stop } = offer
    "{pair.first} {pair.second} {pair.likeness.name} {if stop is none { "safe" } else { "unsafe" }}"
  })
}

test "selectors are the same in any order" {
  expect listed(`h1, p { top: 0 } P,h1,h1 { left: 0 } p { right: 0 }`)
    == ["0 1 same_selectors safe"]
}

test "declarations are the same in any order that has the same effect" {
  expect listed(`p { top: 0; left: 0 } h1 { left:0; top:0 }`) == ["0 1 same_declarations safe"]
  expect listed(`p { inset: 0; top: 1px } h1 { top: 1px; inset: 0 }`) == []
}

test "rules differ if one has a fallback or is important" {
  expect listed(`p { top: 0 } h1 { top: 1px; top: 0 } main { top: 0 !important }`) == []
}

test "rules differ if their fallbacks are in another order" {
  expect listed(`p { top: 1px; top: 2px; top: 0 } h1 { top: 2px; top: 1px; top: 0 }`) == []
  expect listed(`p { top: 0; top: 1px; top: 0 } h1 { top: 1px; top: 0 }`)
    == ["0 1 same_declarations safe"]
  expect listed(`p { top: 0 !important; top: 1px } h1 { top: 1px; top: 0 !important }`)
    == ["0 1 same_declarations safe"]
}

test "a rule and its copy are offered once" {
  expect listed(`p { top: 0 } p { top: 0 }`) == ["0 1 same_selectors safe"]
}

test "safe merges come first" {
  expect listed(`p { top: 0 } @font-face {} p { left: 0 } h1 { left: 0 }`)
    == ["2 3 same_declarations safe", "0 2 same_selectors unsafe"]
}
