// The help, notices, and what holds whichever keys are pressed.
import ../helpers { Picks, choose, choose_each }
import ./screens { any_keys, open, screen_after }

test "Enter on a rule shows its own text, and ? shows the keys" {
  expect screen_after("jjjjjj\r").contains(`a[href] { color: blue }`)
  expect screen_after("?").contains(each("h a f v", "? it matches no sample", "in every situation"))
  expect screen_after("?").contains("undo, redo") and screen_after("?q") == screen_after("")
}

test "the help lists the keys that sort" {
  expect screen_after("?")
    .contains("o O       sort declarations in this rule or section, or everywhere")
}

test "a notice goes at the next key" { expect not screen_after("uk").contains("Nothing to undo") }

// Random text is rarely CSS, so this is made of pieces that are, damaged ones among them.
const pieces = [
  `p { top: 0 }`,
  `p{top:1px;/*a*/}`,
  "h1 /*b*/,\np \{\n\ttop: 0\n}",
  `p{}`,
  "/* c */",
  "/*==S*/",
  "\n",
  "\n\n",
  "\r\n",
  " ",
  "@charset 'a';",
  `@media x { p {} }`,
  "\u{feff}",
  ";",
  "}",
  "'",
  "/*",
  "p \{ top: 0 } /* d */\n",
  `p{top:0;/*a*/left:0}`,
  "p \{ top: 0;\n/*b*/\ncolor: red /* c */\n}",
  `p{top:1px;inset:0}`,
]

test "no keys on any sheet cause a panic, lose a comment or make a sheet that can't be saved" (
  sheet: Picks,
  keys: Picks,
) {
  loaded = `h1 { top: 0 }` + choose_each(pieces, sheet).join("")
  var screen = open(loaded)
  for pick in keys { _ = screen.press("{Char(choose(any_keys.bytes, pick))}") }
  tidied = screen.state.checked_css()
  for text in ["/*a*/", "/*b*/", "/* c */", "/* d */", "@charset 'a';", `@media x { p {} }`] {
    expect tidied.count(text) == loaded.count(text)
  }
}
