import unicode

fn paths(text: Str) -> List<Text> {
  page = parse(text)
  List.filled_by(page.elements.size, at => page.path(at))
}

test "an element is inside the nearest line above that's indented less" {
  expect paths("body\n  nav\n      a.here\n  P.Note.wide\nfooter")
    == ["body", "body > nav", "body > nav > a.here", "body > p.Note.wide", "footer"]
}

test "blank lines, comments, tabs, CR LF and a byte-order mark are fine" {
  expect paths("\u{feff}// home\r\nul\r\n\r\n\tli \r\n") == ["ul", "ul > li"]
}

expect paths("my-café.été.見出し") == ["my-café.été.見出し"]

test "an id can be anywhere among the classes, and samples may share one" {
  expect paths("ul#nav.menu\n  li.a#nav.b") == ["ul#nav.menu", "ul#nav.menu > li.a#nav.b"]
}

test "an indent that could mean two things is refused" {
  expect parse("ul\n    li\n  li") fails :bad_indent(3)
  expect parse("ul\n  li\n\tli") fails :bad_indent(3)
  expect parse("  ul\nli") fails :bad_indent(2)
}

test "a line is one tag, its classes and at most one id" {
  line = each(
    ".note",
    "p.",
    "p..a",
    "p.1st",
    "p#a#b",
    "p#a.b#a",
    "p#",
    "#a",
    "*",
    "a:hover",
    "p::before",
    "ul li",
    "<p>",
    "-",
  )
  expect parse("body\n{line}") fails :bad_element(2)
}

test "a no-break space isn't taken as part of a name" {
  line = each("\u{a0}\u{a0}p", "  p.note\u{a0}")
  expect parse("main\n{line}") fails :unseen_character(2)
}

test "a drawn tree isn't taken as part of a tag" {
  expect parse("ul\n{each("├──li", "--li", "__li")}") fails :bad_element(2)
}

fn parsed(text: Str) -> Outline? {
  parse(text) catch _ { none }
}

test "a character that can't be seen never changes the samples, wherever it is" {
  plain = "ul\n  li.a.b\n\n  li"
  for code in 0..=0x10ffff {
    unseen = Char.of(u32(code)) else continue
    if unseen is ' ' | '\t' | '\n' { continue }  // These are meant to.
    if not unseen.is_space() and not unicode.is_default_ignorable(unseen) { continue }
    for at in 0..=plain.size {
      page = parsed("{plain[..at]}{unseen}{plain[at..]}")
      expect page is none or page == parse(plain)
    }
  }
}

test "whatever is before a tag, a sample is one that HTML could have" (mark: Char) {
  for element in parsed("ul\n{mark}li")?.elements else [] {
    expect element.name.tag?.get(0) is some('a'..='z')
  }
}

expect parse("\n// nothing yet\n") fails :no_elements
