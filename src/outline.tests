fn paths(text: Str) -> List<Text> {
  page = parse(text)
  List.filled_by(page.elements.size, at => page.path(at))
}

test "an element is inside the nearest line above that's indented less" {
  expect paths("body\n  nav\n      a.here\n  P.Note.wide\nfooter")
    == ["body", "body > nav", "body > nav > a.here", "body > p.Note.wide", "footer"]
}

test "blank lines, comments, tabs, CR LF and a byte-order mark are fine" {
  expect paths("\u{feff}// home\r\nul\r\n\r\n\tli \r\n") == ["ul", "ul > li"]
}

test "an indent that could mean two things is refused" {
  expect parse("ul\n    li\n  li") fails :bad_indent(3)
  expect parse("ul\n  li\n\tli") fails :bad_indent(3)
  expect parse("  ul\nli") fails :bad_indent(2)
}

test "a line is one tag and its classes" {
  line = each(".note", "p.", "p..a", "p.1st", "div#main", "ul li", "<p>", "-")
  expect parse("body\n{line}") fails :bad_element(2)
}

test "a no-break space isn't taken as part of a name" {
  line = each("\u{a0}\u{a0}p", "  p.note\u{a0}")
  expect parse("main\n{line}") fails _
}

test "a drawn tree isn't taken as part of a tag" {
  expect parse("ul\n{each("├──li", "--li", "__li")}") fails :bad_element(2)
}

expect parse("\n// nothing yet\n") fails :no_elements
