// Sheets whose lines don't end in LF.
import ../helpers { Picks, choose, choose_each, lined }
import ./screens { any_keys, note_page, open }

test "with CR line ends, a blank line still sets a header apart" {
  sheet = "/* Header */\r\rp \{ top: 0 }\r\ra \{ left: 0 }\r"
  var screen = open(sheet, note_page)
  expect screen.press("").contains("● 1   /* Header */")
  expect screen.save("jJ") == "/* Header */\r\ra \{ left: 0 }\r\rp \{ top: 0 }\r"
}

test "with CR line ends, a banner of several lines isn't a heading" {
  sheet = "p \{ top: 0 }\r\r/* ====\r  Base\r  by Ann\r  ==== */\ra \{ top: 0 }\r"
  var screen = open(sheet, note_page)
  expect screen.last_row("jx") == "Select a heading to remove it."
  expect screen.save() == sheet
}

test "with CR line ends, a line break that's added is a CR" {
  sheet = "p \{\r  top: 0;\r}\rp \{\r  left: 0;\r}\r"
  expect open(sheet, note_page).save("m\r") == "p \{\r  top: 0;\r  left: 0;\r}\r"
  expect open("p\{}\ra\{}\r", note_page).save("jnA\r") == "p\{}\r\r/* == A == */\ra\{}\r"
}

const lined_pieces = [
  "|",
  "||",
  " ",
  "/* c */",
  "/* == S == */",
  "/* ==|S|== */",
  "/* ==|two|lines|== */",
  `p { top: 0 }`,
  `p {|    top: 0; /* t */|    /* l */|    left: 0|}`,
  `h1,|a {|  left: 0; top: 0|}`,
  `a{top:0;left:0} /* e */`,
  `@media x {|  p {}|}`,
]

test "whichever line ends the files have, the same keys show and save the same" (
  sheet: Picks,
  keys: Picks,
) {
  text = "p\{}|" + choose_each(lined_pieces, sheet).join("")
  newline = each("\r", "\r\n")
  var with_lf = open(lined(text), note_page)
  var other = open(lined(text, newline), note_page.replace("\n", newline))
  for pick in keys {
    key = "{Char(choose(any_keys.bytes, pick))}"
    expect other.press(key) == with_lf.press(key)
  }

  expect other.state.checked_css() == with_lf.state.checked_css().replace("\n", newline)
}

test "a form feed ends a line inside a rule" {
  expect open("p\{top:0;\x0c/* l */\x0cleft:0}\n", note_page).save("o")
    == "p\{\n/* l */\x0cleft:0;\x0ctop:0}\n"
}

test "two form feeds aren't a blank line between items" {
  expect open("/* Header */\x0c\x0cp\{top:0}\na\{left:0}\n", note_page).save("J")
    == "a\{left:0}\n/* Header */\x0c\x0cp\{top:0}\n"
}
