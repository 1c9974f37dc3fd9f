// A reason can be read whole, however long it is and wherever it's given.
import ../helpers { choose, lined }
import ./screens { end_key, escape, note_page, open }

// Whether all of this text is on the screen, in rows that follow one another. Of each row it only
// reads the widest box, which is the dialog if there is one, and it skips any scroll bar.
fn is_readable(shown: Str, text: Str) -> Bool {
  rows = shown.lines().map(row => {
    cells = row.split_text("│").map(cell => "{cell}")
    copy cells.max_by(cell => cell.char_count()) else ""
  })

  rows.join("").replace(" ", "").replace("┃", "").contains(text.replace(" ", ""))
}

const fonts = `system-ui, BlinkMacSystemFont, "Segoe UI", Roboto, "Helvetica Neue", "Noto Sans", Arial, sans-serif`

test "a move's reason is shown whole at 80 columns" {
  var screen = open("p \{ font-family: Georgia, serif }\np \{ font-family: {fonts} }", note_page)
  reason = "p.note would change font-family: {fonts} → Georgia, serif, in body"
  expect is_readable(screen.press(""), reason)
  expect is_readable(screen.press("J"), "Not moved: {reason}")
}

test "a sort's reason is shown whole at 80 columns" {
  var screen = open("p\{font-weight:bold;font:12px serif}\n", note_page)
  expect is_readable(
    screen.press("o"),
    "Sorted 0 rules. 1 couldn't be put in order: font-weight would change: 12px serif (by font) → bold",
  )
  expect not screen.state.has_unsaved_work
}

test "a merge's reason is shown whole at 80 columns" {
  var screen = open(
    ".a \{ color: blue }\n.b \{ font-family: {fonts}; color: red }\n.a \{ font-family: Georgia, serif }",
    "body\n  p.a.b",
  )
  shown = screen.press("m")
  expect shown.contains("✗ .a (#1) + .a (#3)")
  expect is_readable(shown, "p.a.b would change font-family: Georgia, serif → {fonts}, in body")
}

test "a reason with many states still has room for its values" {
  var screen = open(
    `.warning:hover:active{background-color:tomato} .warning.note:focus{background-color:rebeccapurple}`
  )
  expect screen.press("").contains("→ tomato, in main")
}

test "the panel gives each kind of reason that a rule isn't understood" {
  var screen = open(lined(`p{frob:0}|p{display:-webkit-box}|@media print{}|p{top:0`), note_page)
  for (keys, reason) in [
    ("", "the property “frob” is unknown, and might overlap others."),
    ("j", "“display:-webkit-box” is damaged, nested or meant for only some browsers."),
    ("j", "it's an at-rule."),
    ("j", "its end can't be found."),
  ] {
    expect is_readable(screen.press(keys), "This rule isn't understood, because {reason}")
  }
}

test "the reason that a rule isn't understood wraps" {
  selector = "a[{"long ".repeat(100)}]"
  var screen = open("{selector}\{}")
  expect is_readable(screen.press(""), "“{selector}” isn't just tags, classes and the other parts")
  expect screen.press("").contains("It's kept word for word")
}

// Each word is a letter, its length and the space after it.
type Words = List<(u8, u8, u8)> where 1 <= it.size <= 12

const letters = ["a", "b", "é", "漢", "-", ".", "\x01"]
const separators = [" ", " ", ", ", "", "\t", "\\\n"]

// Returns a CSS string to take the place of the #, and the reason of 400 characters that it makes.
fn long_reason(pattern: Str, words: Words) -> (Text, Text) {
  text = words.map(((letter, length, after)) => {
    choose(letters, letter).repeat(1 + length % 80) + choose(separators, after)
  })

  filling = text.join("").repeat(400).char_list()[..400 - pattern.char_count() - 2]
  value = "'{filling.map(char => "{char}").join("")}z'"
  (value, pattern.replace("#", value).replace("\t", " ").replace("\n", " ").replace("\x01", "?"))
}

test "any reason of 400 characters can be read whole at 80 by 24, wherever it's given" (
  first: Words,
  second: Words,
) {
  (x, above) = long_reason("p.a.b would change --x: 0 → #, in body", first)
  (y, below) = long_reason("p.a.b would change --y: # → 0, in body", second)
  (margin, sort) = long_reason("margin-top would change: 0 → #", first)
  var screen = open(
    ".a\{--x:{x}} .b\{--x:0;--y:0} .a\{--y:{y}} /*==S*/ i\{margin-top:{margin};margin:0}"
      + `b{}`.repeat(12),
    "body\n  p.a.b",
  )

  expect is_readable(screen.press("m"), below)
  shown = screen.press("\r")
  expect is_readable(shown, below) and shown.contains("Not merged: ")

  // The two limits of a rule may not fit together, and then the screen names a key.
  limits = screen.press("{escape}j")
  if not is_readable(limits, above) or not is_readable(limits, below) {
    expect limits.contains("w shows all of it")
    expect is_readable(screen.press("w"), above) and is_readable(screen.press(end_key), below)
    _ = screen.press("q")
  }

  expect limits.contains("●  2   .b")
  expect is_readable(screen.press("K"), "Not moved: {above}")
  expect is_readable(screen.press("J"), "Not moved: {below}")
  expect is_readable(screen.press("g"), below)
  expect is_readable(screen.press("\r"), "Not moved: {below}")
  expect is_readable(screen.press("jjjo"), "Sorted 0 rules. 1 couldn't be put in order: {sort}")
}

test "a reason gets half of the screen's rows at most, and w shows the rest of a move's" {
  value = "'{"word ".repeat(300)}end'"
  var screen = open("p\{--x:0} p\{--x:{value}} a\{margin-top:{value};margin:0}", note_page)
  shown = screen.press("")
  expect shown.contains("w shows all of it") and not shown.contains("end' → 0")
  expect screen.press("w{end_key}").contains("end' → 0, in body")
  rows = screen.press("qjjo").lines().map(row => "{row}")
  expect rows[12].starts_with("Sorted 0 rules.") and rows[23].ends_with("…")
}

test "long reasons don't upset a small screen" {
  var screen = open("p\{font-family:serif} /*==S*/ p\{font-family:{fonts}} /*==T*/ @x;", note_page)
  screen.session.resize((each(1, 5, 20, 40), each(1, 2, 6, 12)))
  for keys in ["J", "w", "qgj", "\r", "m", "{escape}jjjjo"] { _ = screen.press(keys) }
  screen.session.resize((80, 24))
  expect screen.press("").contains("Sorted 0 rules.")
}
