import ./helpers { choose, choose_each, position_in }

fn page() -> Outline { outline.parse("p") }

fn read(css: Str) -> Sheet { parse(css, page()) }

fn summary(css: Str) -> List<Text> { read(css).items.map(item => labeled(item)) }

// An item's text, after the first letter of its kind.
fn labeled(item: Entry) -> Text {
  match item.kind {
    :rule(_) => "r {item.text()}"
    :kept(_) => "k {item.text()}"
    :heading(name) => "h {name}"
    :comment => "c {item.text()}"
  }
}

test "at-rules and unknown rules are kept whole" {
  expect summary(`@import "a;b"; p{top:0} @media print { p{top:0} } a[href]{top:0}`)
    == [`k @import "a;b";`, `r p{top:0}`, `k @media print { p{top:0} }`, `k a[href]{top:0}`]
}

test "stray punctuation spoils the next rule, as it does in a browser" {
  stray = each(";", "}", "@ ;")
  expect summary("a\{} {stray} b\{} i\{}") == [`r a{}`, "k {stray} b\{}", `r i{}`]
}

test "whatever isn't finished is kept to the end of the sheet" {
  rest = each("p \{ top: 0\n", "p \{ top: f( } b\{}", "/* b\{}", "@import 'a'", "}\n")
  expect summary("a\{}\n{rest}") == [`r a{}`, "k {rest}"]
}

test "a comment belongs to the rule below it or on its line, unless a blank line parts them" {
  expect summary("/* 1 */\n\n/* 2 */\n/* 3 */\na\{} /* 4 */\nb\{} /* 5 */ i\{}\n/* 6 */")
    == ["c /* 1 */", "r /* 2 */\n/* 3 */\na\{} /* 4 */", `r b{}`, `r /* 5 */ i{}`, "c /* 6 */"]
}

expect summary(`a{} /* 1 */ /* 2 */`) == [`r a{} /* 1 */ /* 2 */`]

test "a comment with == is a heading" {
  expect summary("/* 1 */\n/* == Base == */\na\{} /*===Nav===*/\n/* Forms\n ===== */ /* ==== */")
    == ["c /* 1 */", "h Base", `r a{}`, "h Nav", "h Forms", "c /* ==== */"]
}

test "a byte-order mark and the spacing stay put when the first rule moves" {
  sheet = read("\u{feff}a\{}\r\n\r\nb\{}\r\n")
  expect render(sheet.items.reversed(), sheet.surroundings) == "\u{feff}b\{}\r\n\r\na\{}\r\n"
}

test "a comment that stood alone still does after a move" {
  sheet = read("a\{}\n/* end */")
  expect render(sheet.items.reversed(), sheet.surroundings) == "/* end */\n\na\{}"
}

// The sheet's text after the item at `at` has traded places with the next.
fn swapped(css: Str, at: Size) -> Text {
  var sheet = read(css)
  sheet.items.swap(at, at + 1)
  render(sheet.items, sheet.surroundings)
}

test "a comment that ended a rule's line still does after a move" {
  expect swapped("a\{} /* 1 */\nb\{} i\{}", 0) == "b\{}\na\{} /* 1 */\ni\{}"
  expect swapped("a\{} /* 1 */\r\nb\{} /*==H*/", 0) == "b\{}\r\na\{} /* 1 */\r\n/*==H*/"
  expect swapped("a\{} /* 1 */\nb\{}\x0c", 0) == "b\{}\na\{} /* 1 */\n\x0c"
}

test "a move never puts another's comment at the end of a rule's line" {
  expect swapped("a\{}\n/*==H*/ /* 1 */\nb\{}", 0) == "/*==H*/\na\{}\n/* 1 */\nb\{}"
  expect swapped("/*==H*/ /* 1 */\n\na\{}", 1) == "/*==H*/\n\na\{}\n/* 1 */"
}

const item_texts = [
  `a{}`,
  `b{} /* 1 */`,
  `/* 2 */ i{}`,
  "/* 3 */\np\{}",
  "/* 4 */",
  "/* 5 */ /* 6\n*/",
  "/*==H*/",
  "@x;",
  `@y{}/* 7 */`,
]

const gaps = ["", " ", "\n", "\n\n", "\r\n", " \r", "\x0c", "\x0c\n"]

test "items in any order are read back with their own comments" (
  picks: List<(u8, u8)>,
  swaps: List<(u8, u8)>,
) {
  css = picks.map(((text, gap)) => "{choose(item_texts, text)}{choose(gaps, gap)}").join("")
  var sheet = read("h1\{}{css}")
  expect render(sheet.items, sheet.surroundings) == "h1\{}{css}"
  for (one, other) in swaps {
    sheet.items.swap(position_in(sheet.items, one), position_in(sheet.items, other))
    expect summary(render(sheet.items, sheet.surroundings))
      == sheet.items.map(item => labeled(item))
  }
}

const commented = "/*==H*/\n/* 1 */\n\n/* 2 */\na\{} /* 3 */\nb\{}\n@x;"

test "the check before saving lets the spacing differ" {
  expect reads_as(
    commented.replace("} /* 3 */\n", "} /* 3 */\r\n\r\n  "),
    read(commented).items,
    page(),
  )
}

test "the check before saving notices anything that's lost, changed or moved" {
  (right, wrong) = each(
    ("/*==H*/", ""),
    ("==H", "==I"),
    ("==H", "== H"),
    ("/* 1 */", "/* 0 */"),
    ("/* 1 */\n\n", "/* 1 */\n"),
    ("/* 2 */\n", ""),
    (" /* 3 */", ""),
    ("/* 3 */\n", "/* 3 */ "),
    ("b\{}", "b \{}"),
    ("b\{}\n@x;", "@x;\nb\{}"),
    ("@x;", ""),
    ("@x;", "@x; i\{}"),
  )

  expect not reads_as(commented.replace(right, wrong), read(commented).items, page())
}

test "the check before saving notices a rule that's shown as doing what its text doesn't" {
  expect not reads_as(`p{}`, read(`p{}`).items, outline.parse("h1"))
}

const fragments = [
  "p",
  " ",
  "\n",
  "\r\n",
  "\r",
  "\{",
  "}",
  `p{top:0}`,
  ";",
  ":",
  "@x",
  "/*",
  "*/",
  "/* c */",
  "/*==h*/",
  "'",
  "\\",
  "url(",
  "(",
  ")",
  "é",
  "\u{feff}",
  "!",
  ",",
]

test "any text is written back exactly as it was read" (picks: List<u8>, ending: Text) {
  css = choose_each(fragments, picks).join("") + ending
  sheet = read(css)
  expect render(sheet.items, sheet.surroundings) == css
}

test "a sheet with mixed line ends gets CRLF if it has any, and CR only if it has no others" {
  expect read("a\{}\rb\{}\ni\{}\r\n").surroundings.newline == "\r\n"
  expect read(each("a\{}\rb\{}\n", `a{}`)).surroundings.newline == "\n"
}
