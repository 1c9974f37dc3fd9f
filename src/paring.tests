import ./offers
import ./outline { Outline }
import ./reach
import ./wording

fn page() -> Outline { outline.parse("ul\n  li\n    a") }

// Why the first item can't go all the way down.
fn reason(css: Str) -> Text {
  items = sheets.parse(css, page()).items
  blocker = reach.measure(items, 0).below else return "safe"
  wording.reason(page(), items, 0, blocker).trim_suffix(" would change top: 1 → 0, in ul > li")
}

test "a reason names the outermost sample that has to be hovered or active" {
  expect reason(`:hover a{top:0} :active a{top:1}`) == "When ul is hovered and ul is active, a"
  expect reason(`li a:hover, li:hover a{top:0} ul:hover a{top:1}`) == "When li is hovered, a"
  expect reason(`li a:hover{top:0} ul:hover a{top:1}`) == "When a is hovered, a"
}

test "a reason names no state if the change happens at rest too" {
  expect reason(`a:hover, a{top:0} a:focus, a{top:1}`) == "a"
  expect reason(`a:visited, a:link{top:0} a:visited, a:link{top:1}`) == "a"
}

test "a section's reason has just the states that the whole section's change needs" {
  sections = `/*==A*/ a{top:0} a:hover:focus{top:0} /*==B*/ a:hover:focus{top:1} a{top:1}`
  expect reason(sections) == "a"

  // Here neither state can be left out alone.
  expect reason(sections + `a:hover{top:2} a:focus{top:2}`) == "a"
}

test "a merge's reason has just the states that its change needs" {
  css = `a, a:hover{top:0} a{inset:1} a:hover{left:1} a, a:hover{left:0}`
  [offer] = offers.find(sheets.parse(css, page()).items) else panic("two rules are alike")
  stop = offer.stop else panic("the merge isn't safe")
  expect wording.merge_reason(page(), stop) == "a would change left: 0 → 1, in ul > li"
}
