// The list of merges, and what a merge saves.
import ../helpers { lined }
import ./screens { note_page, open, open_menu, order_after, screen_after }

test "m lists the merges, and Enter makes one" {
  screen = screen_after("m")
  expect screen.contains("2 safe merges") and screen.contains("✓ .note (#2) + .note (#6)  same sel")
  expect order_after("m\r") == "Text | .note | h1 | Alerts | .warning | a[href] | table"
  expect screen_after("m\r").contains("Merged into .note (#2)")
}

test "the list of merges starts at the selected rule, and stays open while a safe one is left" {
  expect order_after("jjm\r") == "Text | .note | h1, .note | Alerts | .warning | a[href] | table"
  var screen = open(`p { top: 0 } p { left: 0 } p { right: 0 }`)
  expect screen.press("m\r").contains("1 safe merge")
  expect screen.press("\r").contains("top: 0; left: 0; right: 0") and screen.state.dialog is none
  expect screen.press("m").contains("No two rules")
}

test "among the merges, each rule has its own mark" {
  shown = screen_after("jjjjjjjm")
  expect shown.contains("✗ .note (#6) + ? table (#8)") and shown.contains(`? table { margin: 0 }`)
}

test "an unsafe merge says why, and is refused" {
  var screen = open(`.note { top: 0 } .warning { inset: 1px } .note { left: 0 }`)
  expect screen.press("m").contains("p.note.warning would change left: 0 → 1px")
  expect screen.press("\r").contains("Not merged") and screen.state.items().size == 3
}

test "a merge has to be safe in every situation" {
  var screen =
    open_menu([`a:hover{color:red}`, `a:focus{color:blue;margin:0}`, `a:hover{margin:1px}`])
  expect screen.press("m\r").contains(
    "Not merged: When a.more is hovered and a.more is focused, a.more would change margin-top"
  )
}

test "a comment stays with its declaration in a merge, and doesn't keep a repeat alive" {
  (before, after) = each(
    (
      `p {|  top: 0;|  color: red; /* brand color */|  left: 0;|}|p {|  color: red;|}|`,
      `p {|  top: 0;|  left: 0;|  color: red; /* brand color */|}|`,
    ),
    (
      `p {|  top: 0; /* flush */|  color: red;|}|p {|  color: red;|}|`,
      `p {|  top: 0; /* flush */|  color: red;|}|`,
    ),
    (
      `p {|  color: red; /* one */|  width: 10em;|}|a {|  color: red; /* two */|  width: 10em;|}|`,
      `p, a {|  color: red; /* one */ /* two */|  width: 10em;|}|`,
    ),
    (
      `p {|  color: red;|  width: 10em;|}|a {|  /* brand */|  color: red;|  width: 10em;|}|`,
      `p, a {|  /* brand */|  color: red;|  width: 10em;|}|`,
    ),
  )

  newline = each("\n", "\r\n")
  expect open(lined(before, newline), note_page).save("m\r") == lined(after, newline)
}

test "a merge across a rule that isn't understood says so, and is refused" {
  expect open(lined(`p{top:0}|@import 'a';|p{left:0}|`), note_page).last_row("m\r")
    == "Not merged: a rule that isn't understood is between them"
}

test "a merge keeps a repeat that's within one of the rules" {
  expect open(lined(`p { top: 0; top: 0 }|p { left: 0 }|`), note_page).save("m\r")
    == lined(`p { top: 0; top: 0; left: 0; }|`)
}
