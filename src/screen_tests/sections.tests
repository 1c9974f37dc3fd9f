// Making, filling and folding sections.
import ../helpers { lined }
import ./screens { note_page, open, order_after, screen_after, tour_order }

test "n starts a section at the cursor, r renames it and x removes its heading" {
  expect order_after("jjn Titles \r") == tour_order.replace("h1", "Titles | h1")
  expect order_after("r 2\r") == tour_order.replace("Text", "Text 2")
  expect order_after("x") == tour_order.replace("Text | ", "")
  expect order_after(each("nTitles\x1b", "jx", "jr", "n*/\r", "n\r")) == tour_order
  expect screen_after("n*/\r").contains("A name can't")
}

test "nothing is put above @charset, which only counts as the first thing in a file" {
  var screen = open(`@charset "utf-8"; p {}`)
  expect screen.press("n").contains("@charset has to stay") and screen.state.dialog is none
  screen = open(`/* == A == */ @charset "latin1"; p {}`)
  expect screen.press("x").contains("would take effect") and screen.state.items().size == 3
}

test "a sheet with no sections says how to make one" {
  var screen = open(`p {}`)
  expect screen.press("g").contains("Press n")
}

test "g shows which sections a rule can get to, and takes it there" {
  screen = screen_after("jjjjg")
  expect screen.contains("✓ Text") and screen.contains("✓ Alerts")
  expect order_after("jjgj\r") == "Text | .note | Alerts | .warning | .note | h1 | a[href] | table"
}

test "a section that's out of reach says why, and is refused" {
  screen = screen_after("jjjjjjjg")
  expect screen.contains("✗ Text") and screen.contains("Can't pass a[href] (#7):")
  expect order_after("jjjjjjjg\r") == tour_order
  expect screen_after("jjjjjjjg\r").contains("Not moved: nothing moves past")
}

test "the first section says that it can't go above the rules before it" {
  section = "/* == A == */\na\{color:blue}\n"
  var screen = open("p\{color:red}\n{section}", note_page)
  shown = screen.press("j")
  expect shown.contains("↑ Can't go above the rules before the first heading")
  expect shown.contains("↓ No rules to pass") and screen.press("K") == shown
  screen = open(section, note_page)
  expect screen.press("").contains("↑ No rules to pass")
}

test "Space folds a section, and z folds them all" {
  screen = screen_after("j ")
  expect screen.contains("● 1 ▸ Text  2 rules") and not screen.contains("color: gray")
  expect screen_after("j  ").contains("color: gray")
  expect screen_after("zj").contains("● 4 ▸ Alerts  4 rules")
    and screen_after("zz") == screen_after("")
}

test "a folded section is marked if it holds the limit, and opens when a rule moves in" {
  expect screen_after("jjj kk").contains("✗ 4 ▸ Alerts")
  expect screen_after("jjj kk]").contains("● 4   .note")
}

test "each command for sections says why it has nothing to do" {
  var screen = open(lined(`p{top:0}|/* == A == */|a{left:0}|`), note_page)
  expect screen.last_row(" ") == "This isn't in a section."
  expect screen.last_row("r") == "Select a heading to rename it."
  expect screen.last_row("U") == "Nothing to redo."
  expect screen.last_row("g\r") == "Moved into section “A”. No sample changed."
  expect screen.last_row("g\r") == "It's already as far into section “A” as it can go."
  expect screen.last_row("kkg") == "Select a rule to gather it into a section."
  expect screen.save() == lined(`/* == A == */|a{left:0}|p{top:0}|`)
}

test "a section can't pass one that holds a rule that isn't understood" {
  var screen =
    open(lined(`/* == A == */|p{top:0}|/* == B == */|@media print{a{top:0}}|`), note_page)
  shown = screen.press("")
  expect shown.contains("Moves as a whole, past other sections.")
  expect shown.contains("↓ Can't pass section “B”:")
  expect screen.last_row("J") == "Not moved: one of the sections has a rule that isn't understood"
}

test "sections with the same name fold together" {
  sheet = lined(`/* == A == */|p{top:0}|/* == B == */|a{left:0}|/* == A == */|a{top:0}|`)
  var screen = open(sheet, note_page)
  shown = screen.press(" ")
  expect screen.state.rows.value == [0, 2, 3, 4]
  for expected in [" 1 ▸ A  1 rule ", " 3 ▾ B ", " 4   a ", " 5 ▸ A  1 rule "] {
    expect shown.contains(expected)
  }

  expect not shown.contains("top: 0") and shown.contains("↓ Safe all the way, past 2 rules")
}

test "a comment that only looks like a heading is one, so x deletes it and u brings it back" {
  sheet = lined(`/* ==> TODO: ask */|p{top:0}|`)
  expect open(sheet, note_page).press("").contains("● 1 ▾ > TODO: ask")
  expect open(sheet, note_page).save("x") == lined(`p{top:0}|`)
  expect open(sheet, note_page).save("xu") == sheet
}
