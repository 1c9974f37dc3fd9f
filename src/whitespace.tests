test "LF, CRLF and CR each end one line, by either idea" {
  (newline, ends) = (each("\n", "\r\n", "\r"), each(file_line_ends, css_line_ends))
  text = "a{newline}b"
  expect has_line_end(text, ends) and file_lines(text) == ["a", "b"]
  for at in 0..text.size { expect ends_line_at(text, at, ends) == (at == newline.size) }
  expect not has_blank_line(newline) and has_blank_line("{newline} {newline}")
}

test "a form feed ends a line of CSS, but not a line of a file" {
  text = "a\x0cb"
  expect has_line_end(text, css_line_ends) and not has_line_end(text, file_line_ends)
  expect file_lines(text) == [text] and not has_blank_line("\x0c\n\x0c")
}

test "whitespace can be collapsed, or made plain spaces one for one" {
  text = " a\t\r\n\x0cb\r"
  expect collapsed(text) == "a b" and with_plain_spaces(text) == " a   b "
}
