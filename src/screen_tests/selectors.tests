// How ids, boxes and states decide which moves are safe.
import ./screens { open_menu }

test "a rule with an id only ties with others that have one" {
  var screen = open_menu([
    `#nav a{color:red}`,
    `.menu li a.more{color:blue}`,
    `*{color:gray}`,
    `#nav *{color:green}`,
    `#nav>*>a{color:black}`,
  ])
  shown = screen.press("]")
  expect screen.state.cursor == 3 and not shown.contains("When")
  expect shown.contains("a.more would change color: black → red, in body > ul#nav.menu > li")
}

test "a box has winning values of its own" {
  var screen =
    open_menu([`.note::before{color:red}`, `.note{color:blue}`, `.note:before{color:green}`])
  shown = screen.press("]")
  expect screen.state.cursor == 1 and shown.contains("Matches 1 sample.")
  expect shown.contains("p.note::before would change color: green → red, in body")
  expect screen.press("um").contains("✓ .note::before (#1) + .note::before (#3)  same selectors")
  expect screen.press("\r").contains("Merged into")
}

test "two states can meet, unless they need two samples to be focused" {
  var screen = open_menu([`li:hover a{color:red}`, `li a:focus{color:blue}`])
  expect screen.press("J").contains(
    "Not moved: When li is hovered and a.more is focused, a.more would change color: blue → red"
  )
  screen = open_menu([`li:focus a{color:red}`, `li a:focus{color:blue}`])
  expect screen.press("J").contains("● 2   li:focus a")
}

test "a tie doesn't matter if a third rule wins whenever it arises" {
  var screen = open_menu([`a:hover{color:red}`, `a:hover{color:blue}`, `li:hover a{color:green}`])
  expect screen.press("]").contains("● 3   a:hover")
  screen = open_menu([`a:hover{color:red}`, `a:hover{color:blue}`, `li:focus a{color:green}`])
  expect screen.press("]")
    .contains("Not moved: When a.more is hovered, a.more would change color: blue → red")
}

test "no link is both visited and unvisited" {
  lines = [`a:link{color:blue}`, `a:visited{color:purple}`, `a:hover{color:red}`]
  var screen = open_menu(lines)
  expect screen.press("]s").contains(
    "When a.more is hovered, a.more would change color: red → blue, in body > ul#nav.menu > li"
  )
  expect screen.file() == [lines[1], lines[0], lines[2]].join("\n")
}

test "every link is either visited or unvisited" {
  tied = `a{top:0} a{top:1px} a:link{top:2px}`
  var screen = open_menu([tied])
  expect screen.press("J").contains("Not moved: When a.more is visited, a.more would change top")
  screen = open_menu([tied, `a:visited{top:3px}`])
  expect screen.press("]").contains("● 4   a ")
}

test "a selector that isn't understood can't be passed, and is saved word for word" {
  wall = each(
    "li:first-child",
    "a:hover, a:not(.x)",
    "a[href]",
    "li + li",
    "a::before:hover",
    "a::before b",
    "> a",
    "a >",
    "a > > b",
    "#1a",
    "@media print",
  )
  lines = [`A:HOVER{top:0}`, `:hover{top:0}`, `::after{top:0}`]
  var screen = open_menu([lines[0], lines[1], lines[2], "{wall}\{ top:0}", `p{}`])
  expect screen.press("]s").contains("✗ 4 ■ {wall}")
  expect screen.file() == "{lines[1]}\n{lines[2]}\n{lines[0]}\n{wall}\{ top:0}\np\{}"
}
