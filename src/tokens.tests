fn parts(css: Str) -> List<Text> { split_outside(css, ";").map(part => "{part}") }

test "a semicolon doesn't count inside anything" {
  hidden =
    each(`"a;\";"`, `';'`, "/* ; */", "f(;)", "[;)]", "\{;(};)}", "URL(/*;)", `url( ");")`, `\;`)
  expect parts("{hidden};b") == [hidden, "b"]
}

test "a line break ends a string, unless it's escaped" {
  expect parts("'a\n;b") == ["'a\n", "b"]
  expect parts("'a\\\r\n;';b") == ["'a\\\r\n;'", "b"]
  expect parts("'\\41\n;';b") == ["'\\41\n;'", "b"]
}

test "a quote doesn't start a string in a url(), but does in another function" {
  expect parts("url(it's);b") == ["url(it's)", "b"]
  expect parts("{each("my-", "#")}url(it's);b").size == 1
}

test "whatever has no end takes in the rest" {
  expect parts(each("/*/;", "'a;", "url(;", "(;", `\75rl(a);`)).size == 1
}

test "spaces and comments are simplified outside strings" {
  expect simplified(" /* a */1px /* b */\n 'x  y'/* c */") == "1px 'x  y'"
  expect simplified(each("a/**/b", `red\9`, "a \{}", "'a\n", "url(a b)")) is none
}

test "the pieces of any text add up to it" (css: Text) {
  expect pieces(css).map(piece => piece.text).join("") == css
}
