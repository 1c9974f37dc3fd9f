const sample = "main\n  div#top.a\n    div.b\n      p.a.b\n  p"

fn selector(text: Str) -> Selector { parse(text) else panic("{text} isn't a selector") }

// How specifically the list matches each element.
fn specificities(list: [Selector], page: Outline) -> Map<Int, Specificity> {
  matches = match_all(list, page)
  var found = Map<Int, Specificity>()
  for element in 0..page.elements.size {
    if specificity_in(matches, Scene { element }) is some(best) { found[element] = best }
  }

  found
}

fn matched(text: Str) -> List<Int> {
  specificities([selector(text)], outline.parse(sample)).keys()
}

test "a selector needs its tag and all of its classes" {
  expect matched("P") == [3, 4] and matched(".a") == [1, 3] and matched("p.b.a") == [3]
  expect matched(".A") == [] and matched("div.a.b") == []
}

test "ancestors match at any depth, in order, and each only once" {
  expect matched("main p") == [3, 4] and matched(".a\n  .b  p") == [3]
  expect matched(".b .a p") == [] and matched("div div div") == [] and matched("p p") == []
}

test "classes are counted before tags, and a repeated class counts again" {
  expect selector("main div.a .b.b").specificity() == (0, 3, 2)
  expect selector(".a").specificity() > selector("html body main div p").specificity()
}

test "in a list, only the selectors that match an element count for it" {
  matches =
    specificities([selector("p"), selector(".a.b"), selector("main p")], outline.parse(sample))
  expect matches == Map.of_pairs([(3, (0, 2, 0)), (4, (0, 0, 2))])
}

test "a selector with an attribute, a sibling or an odd name isn't understood" {
  expect parse(each("", "a[href]", "a+b", "[x]", `.a\:b`, ".1", "a\x0bb")) is none
}

test "a malformed selector isn't understood" {
  expect parse(each("> a", "a >", "a > > b", "a>>b", ">", "#1a", "#", "a#", "*a", "a*", "**", ".*"))
    is none
}

test "the end of an HTML comment isn't a parent" {
  expect parse(each("--> p", "a -->p", ".-->p")) is none
  expect selector(".a-->p").text() == ".a-- > p"
}

test "an id's case matters, and * fits any tag" {
  expect matched(each("#top", "div.a#top", "*#top", "#top#top")) == [1]
  expect matched(each("#TOP", ".top", "#a", "#top#other")) == []
  expect matched("*") == [0, 1, 2, 3, 4] and matched("#top *") == [2, 3]
}

test "an id beats any number of classes, and * counts as nothing" {
  expect selector("#a").specificity() > selector("p" + ".a".repeat(300)).specificity()
  expect selector("* > *.a #b").specificity() == (1, 1, 0)
}

test "> means the direct parent, which needn't be the nearest ancestor that fits" {
  expect matched("main>p") == [4] and matched("#top > p") == []
  expect matched("main > div p") == [3]
}

test "a box has one colon or two, in any case, and only comes at the very end" {
  expect selector(each("p:before", "P::BEFORE ")) == selector("p::before")
  expect selector(each("::after", ":After", "*::after")).text() == "*::after"
  expect selector("p ::after").text() == "p *::after"
    and selector("p>:after").text() == "p > *::after"
  expect parse(
    each(
      "a::before:hover",
      "a::before b",
      "a:before.b",
      "a:before:after",
      "a:::before",
      "a: before",
      "a::marker",
      "> ::after",
    )
  ) is none
}

test "a state counts as a class, in any case and on any part" {
  expect selector(":HOVER > A:Focus.b:active::before").text() == ":hover > a:focus.b:active::before"
  expect selector("li:hover a:focus:focus").specificity() == (0, 3, 2)
  expect parse(each("a:", "a: hover", "a::hover", "a:hover()", "a:focus-within", ":hover*")) is none
}

expect selector("UL.menu#Nav>*>a").text() == "ul.menu#Nav > * > a"
expect selector(" NAV.menu\t a ").text() == "nav.menu a"
expect parse("\u{feff}body") is none

// Every sequence of one to `longest` of these words.
fn sequences(words: [Str], longest: Int) -> List<List<Text>> {
  if longest == 0 { return [] }
  shorter: List<List<Text>> = [[]] + sequences(words, longest - 1)
  shorter.flat_map(start => words.map(word => start + ["{word}"]))
}

// Tries every way to find the patterns among the names, with the last one at the end. Each name
// here is one letter, so a pattern fits if the element has all of its characters.
fn plainly_matches(patterns: [Text], path: [Text]) -> Bool {
  (last, outer) = (patterns[patterns.size - 1], patterns[..patterns.size - 1])
  last.bytes.all(byte => byte is '>' | '*' or path[path.size - 1].has(byte))
    and (outer.is_empty() or any depth in 1..path.size {
      (depth == path.size - 1 or not last.has('>')) and plainly_matches(outer, path[..depth])
    })
}

fn nested(path: [Text]) -> Outline {
  outline.parse(List.filled_by(path.size, at => " ".repeat(at) + path[at]).join("\n"))
}

test "every short selector matches and ranks as it plainly should, on every short path" {
  words = each(["i", ".a", "i.b"], ["#c", ">i", "*"], [".a", ">*", "i"])
  for path in sequences(["i", "p.a", "i.a#c.b"], 4) {
    page = nested(path)
    for patterns in sequences(words, 4) {
      text = patterns.join(" ").trim_prefix(">")
      rank: Specificity? = (text.count("#"), text.count("."), text.count("i"))
      expected = if plainly_matches(patterns, path) { rank } else { none }
      expect specificities([selector(text)], page).get(path.size - 1) == expected
    }
  }
}
