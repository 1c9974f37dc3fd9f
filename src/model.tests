// A slow, plain reading of SPEC.md for a small world of sheets. It works on a sheet's text, and
// calls nothing of the program's.

pub const page = "div.a\n  p.b\n  div\n    p.a.b\np"

// Each of the page's elements, after its ancestors.
const elements = ["div.a", "div.a p.b", "div.a div", "div.a div p.a.b", "p"]

const selectors = ["p", "div", ".a", ".b", ".a p", "div .b", "p, .a", ".b, div"]
const properties = ["color", "color", "margin", "margin-top"]
const longhands = ["color", "margin-top", "margin-right", "margin-bottom", "margin-left"]

pub type Pick = Int where 0 <= it <= 7
pub data Declaration { property: Pick, value: Pick }
pub data Line { shape: Pick, selector: Pick, first: Declaration, second: Declaration }

fn Declaration.text(self) -> Text {
  "{properties[@property % 4]}: {@value % 3}{if @value == 7 { " !important" } else { "" }}"
}

// Each line is an item, with a number that tells it from the others.
pub fn Line.text(self, number: Int) -> Text {
  match @shape {
    0..=3 => "{selectors[@selector]} \{ {@first.text()} }"
    4 | 5 => "{selectors[@selector]} \{ {@first.text()}; {@second.text()} } /*{number}*/"
    6 => "/* == {number} == */"
    else => "p:nth-child({number})  \{color:0 }"
  }
}

pub fn paragraph_rule(declarations: [Declaration]) -> Text {
  "p \{ {declarations.map(each => each.text()).join("; ")} }"
}

// A rule's line with its declarations in alphabetical order, whether or not that's safe.
pub fn alphabetical(line: Str) -> Text {
  (head, some(rest)) = line.cut('{') else panic("it's a rule")
  (body, some(tail)) = rest.cut('}') else panic("it's a rule")
  declarations = body.split(';').map(text => "{text.trim()}")
  "{head}\{ {declarations.sorted_by(text => text.cut(':').0.lower_ascii()).join("; ")} }{tail}"
}

pub fn is_unknown(line: Str) -> Bool { line.contains(":nth-child") }

fn fits(pattern: Str, element: Str) -> Bool {
  (wanted, has) = (pattern.split('.').list(), element.split('.').list())
  (wanted[0] == "" or wanted[0] == has[0]) and wanted[1..].all(class => has[1..].has(class))
}

fn matches(selector: Str, element: Str) -> Bool {
  (patterns, path) = (selector.words().list(), element.words().list())
  fits(patterns[patterns.size - 1], path[path.size - 1])
    and (patterns.size == 1 or path[..path.size - 1].any(above => fits(patterns[0], above)))
}

// Every selector of a line with every declaration.
fn statements(line: Str) -> List<(Text, Text)> {
  (head, some(rest)) = line.cut('{') else return []
  if is_unknown(line) { return [] }
  var found = List<(Text, Text)>()
  for selector in head.split(',') {
    for declaration in rest.cut('}').0.split(';') {
      if not declaration.is_blank() { found.push((selector.trim(), declaration.trim())) }
    }
  }

  found
}

fn winning_value(all: [(Text, Text)], element: Str, longhand: Str) -> Text {
  var best = -1, value = "unset"
  for (selector, declaration) in all {
    words = declaration.words().list()
    sets_it = words[0] == "{longhand}:" or (words[0] == "margin:" and longhand != "color")
    tags = selector.words().list().count(word => not word.starts_with("."))
    score = 100 * (words.size - 2) + 10 * selector.count(".") + tags
    if sets_it and matches(selector, element) and score >= best {
      (best, value) = (score, words[1])
    }
  }

  value
}

// The winning value of each longhand on each element.
pub fn look(lines: [Text]) -> Map<(Int, Text), Text> {
  all = lines.flat_map(line => statements(line))
  var values = Map<(Int, Text), Text>()
  for at, element in elements {
    for longhand in longhands {
      values[(at, longhand)] = winning_value(all, element, longhand)
    }
  }

  values
}

pub fn moved(lines: [Text], from: Int, to: Int) -> List<Text> {
  var after = copy lines
  line = after.remove(from)
  after.insert(to, line)
  after
}

pub fn is_safe_move(lines: [Text], from: Int, to: Int) -> Bool {
  passes_unknown = lines[min(from, to)..max(from, to) + 1].any(line => is_unknown(line))
  from == to or (not passes_unknown and look(moved(lines, from, to)) == look(lines))
}

// Whether there's any place at all where the two lines can stand together.
pub fn is_safe_merge(lines: [Text], first: Int, second: Int) -> Bool {
  if lines[first..second].any(line => is_unknown(line)) { return false }
  var others = copy lines
  _ = others.remove(second)
  _ = others.remove(first)
  for at in 0..=others.size {
    together = others[..at] + [copy lines[first], copy lines[second]] + others[at..]
    if look(together) == look(lines) { return true }
  }

  false
}

// What the sheet says and its comments, each with the count of unknown rules above it. Tidying may
// only reorder these and drop repeats.
pub fn contents(lines: [Text]) -> Set<(Int, Text)> {
  var found = Set<(Int, Text)>(), unknown_above = 0
  for line in lines {
    if is_unknown(line) {
      found.add((unknown_above, line))
      unknown_above += 1
    }

    for (selector, declaration) in statements(line) {
      found.add((unknown_above, "{selector} {declaration}"))
    }

    for word in line.words() {
      if word.starts_with("/*") and word.ends_with("*/") { found.add((unknown_above, word)) }
    }
  }

  found
}
