// Which rules match the samples, and a sample's list of winning values.
import ../helpers { lined }
import ./screens { down, open, open_menu, screen_after }

test "a rule that matches no sample has a warning" {
  expect screen_after(down.repeat(7)).contains("Matches no sample")
}

test "a rule that matches no sample is marked, and counted in the title" {
  var screen = open(
    lined(`.card > div p{color:red}|.card div > p{color:blue}|.card > p{color:green}`),
    "div.card\n div\n  div\n   p",
    columns: 140,
  )
  shown = screen.press("J")
  expect shown.contains("Not moved: p would change color: blue → red")
  expect shown.contains(
    each("1   .card > div p", "2   .card div > p", "3 ? .card > p", "3 rules, 1 matches no sample")
  )
}

test "a rule matches a sample if it matches one of its boxes in some situation" {
  var screen =
    open_menu([`:visited::after{} p:focus{} p:link{} a:link:visited{} :focus :focus{} @x;`])
  expect screen.press("").contains("•    a.more")
  shown = screen.press("J")
  expect shown.contains("6 rules, 3 match no sample, not saved")
  expect shown.contains(each("3 ? p:link", "4 ? a:link:visited", "5 ? :focus :focus"))
}

test "Enter on a sample lists its winning values" {
  screen = screen_after("j\t\r")
  expect screen.contains("main > p.note.warning") and screen.contains("color: red  ← .warning (#5)")
  expect screen.contains("margin: 0  ← .note (#6)")
  expect screen_after("j\tkk\r").contains("No rule that's understood")
}

test "a sample's list says so if it has left out a rule that isn't understood" {
  // In a browser, the paragraphs are blue.
  var screen = open(`p { color: red } p { color: blue; -webkit-transition: none }`)
  listed = screen.press("\tj\r")
  expect listed.contains("color: red  ← p (#1)") and listed.contains("may override")
}

const link_rules = [
  `a{color:black}`,
  `a:visited{color:purple}`,
  `li:hover a{color:red}`,
  `a::after{content:"+"}`,
]

test "a sample's list opens at rest, and keys switch its states" {
  var screen = open_menu(link_rules)
  at_rest = screen.press("\tjjj\r")
  expect at_rest.contains("[ ] h hovered  [ ] a active  [ ] f focused  [ ] v visited")
  expect at_rest.contains("color: black  ←") and at_rest.contains(`  content: "+"  ← a::after`)
  expect screen.press("v").contains("color: purple  ←")
  hovered = screen.press("h")
  expect hovered.contains("[x] h hovered  [ ] a active  [ ] f focused  [x] v visited")
  expect hovered.contains("color: red  ←") and screen.press("h").contains("color: purple  ←")
  expect screen.press("\r\r") == at_rest
  expect screen.press("qu").contains("Nothing to undo") and not screen.state.has_unsaved_work
}

test "a pressed sample's ancestors are active, but aren't focused, and only a link is visited" {
  var screen = open_menu([`body:active p{top:0} body:focus p{left:0} p:focus::before{right:0}`])
  at_rest = screen.press("\tjjjj\r")
  expect not at_rest.contains("v visited") and screen.press("v") == at_rest
  listed = screen.press("af")
  expect listed.contains("top: 0  ←") and listed.contains("right: 0  ←")
  expect not listed.contains("left: 0  ←")
}
