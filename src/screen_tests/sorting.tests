// What o and O sort, say and save.
import ./screens { note_page, open, order_after }

test "o sorts a rule, and a press that changes nothing leaves nothing to undo or save" {
  loaded = `p{width:1px;color:red;display:block}`
  var screen = open(loaded, note_page)
  expect screen.last_row("o") == "Sorted 1 rule." and screen.state.has_unsaved_work
  expect screen.last_row(each("o", "O")) == "Already in order."
  expect not screen.press("u").contains("not saved") and screen.save() == loaded
  expect screen.last_row("u") == "Nothing to undo."
  expect screen.save("U") == `p{color:red;display:block;width:1px}`
  expect not screen.press("o").contains("not saved")
}

const callout = """
  .note \{ /* callout */
    width: 10em; /* fits */
    /* brand */
    color: red;
    display: block;
    /* more to come */
  }
  """

const sorted_callout = """
  .note \{ /* callout */
    /* brand */
    color: red;
    display: block;
    width: 10em; /* fits */
    /* more to come */
  }
  """

test "a sorted rule is saved in its own shape, with its own line ends" {
  (before, after): (Str, Str) = each(
    (
      `p { Width : 1px; color: RED !important; --gap: 2px; -webkit-font-smoothing: none; }`,
      `p { --gap: 2px; -webkit-font-smoothing: none; color: RED !important; Width : 1px; }`,
    ),
    (
      `a::after{width:0;display:block;content:"a;b:c";display:flex}`,
      `a::after{content:"a;b:c";display:block;display:flex;width:0}`,
    ),
    (callout, sorted_callout),
  )

  newline = each("\n", "\r\n")
  var screen = open("{before}\n".replace("\n", newline), note_page)
  expect screen.save("o") == "{after}\n".replace("\n", newline)
}

const unsorted = [
  `p{top:0;color:red}`,
  "/* == Links == */",
  `a{width:0;color:blue}`,
  `a:hover{color:red;top:0}`,
  `.gone{top:0;left:0}`,
  "/* == End == */",
  `body{top:0;left:0}`,
]

test "o on a heading sorts its section, folded or not" {
  var screen = open(unsorted.join("\n"), note_page), expected = unsorted.map(line => "{line}")
  is_folded = each(false, true)
  expect screen.last_row(if is_folded { "j o" } else { "jo" }) == "Sorted 2 rules."
  expect screen.state.cursor == 1 and screen.state.is_folded(1) == is_folded
  expected[2] = `a{color:blue;width:0}`
  expected[4] = `.gone{left:0;top:0}`
  expect screen.save() == expected.join("\n")
}

test "O sorts the sheet, and one u takes all of it back" {
  var screen = open(unsorted.join("\n"), note_page)
  expect screen.last_row(each("O", "jjjO", "\tO")) == "Sorted 4 rules."
  sorted = screen.save()
  expect sorted.lines().filter(line => line.has('{')) == [
    `p{color:red;top:0}`,
    `a{color:blue;width:0}`,
    `a:hover{color:red;top:0}`,
    `.gone{left:0;top:0}`,
    `body{left:0;top:0}`,
  ]

  expect screen.save("u") == unsorted.join("\n")
  expect screen.save("U") == sorted
}

test "the rules that aren't understood are counted, and o on one says why" {
  walls = [`a[href]{top:0;color:red}`, `@media print{p{top:0;color:red}}`]
  var screen =
    open([`p{top:0;color:red}`, walls[0], walls[1], `a{top:0;left:0}`].join("\n"), note_page)
  expect screen.last_row("jo")
    == "Sorted 0 rules. 1 couldn't be put in order: the rule isn't understood"
  expect screen.last_row("u") == "Nothing to undo."
  expect screen.last_row("O") == "Sorted 2 rules. 2 couldn't be put in order."
  expect screen.last_row("O") == "Sorted 0 rules. 2 couldn't be put in order."
  expect screen.save() == [`p{color:red;top:0}`, walls[0], walls[1], `a{left:0;top:0}`].join("\n")
}

test "a sort that would change a winning value is refused, with its reason" {
  var screen = open(`p { margin-top: 1px; margin: 0 }`)
  expect screen.last_row("o")
    == "Sorted 0 rules. 1 couldn't be put in order: margin-top would change: 0 → 1px"
  expect screen.last_row("u") == "Nothing to undo." and not screen.state.has_unsaved_work
}

test "sorted rules can be merged, and a merged rule sorted" {
  loaded = [`p{width:0;color:red}`, `.note{top:0}`, `p{left:0;display:block}`]
  var screen = open(loaded.join("\n"), note_page)
  expect screen.press("Om").contains("✓ p (#1) + p (#3)")
  expect screen.last_row("\ro") == "Sorted 1 rule."
  expect screen.save() == [`p{ color:red;display:block; left:0;width:0; }`, loaded[1]].join("\n")
  expect screen.save("uuu") == loaded.join("\n")
}

test "a sort that changes nothing leaves an undone move to be done again" {
  expect order_after("jJuoU") == order_after("jJ")
}

test "a comment has nothing to sort, and neither has an empty section" {
  var screen = open("/* About */\n\np\{top:0;left:0}\n/* == Empty == */")
  expect screen.last_row("o") == "Select a rule or a heading to sort it."
  expect screen.last_row("jjo") == "Already in order." and not screen.state.has_unsaved_work
}

test "o and O sort nothing while a box is open" {
  var screen = open(`p{top:0;left:0} p{top:0}`)
  _ = screen.press(each("noO", "?oO", "moO"))
  expect not screen.state.has_unsaved_work
}
