// Selectors made of tags, ids, classes, ancestors and parents, such as `#nav > li a.more`.
import bitset { BitSet }
import ./outline { Compound, Outline }
import ./scenes { BoxKind, Scene }
import ./tokens

// A selector's count of ids, of classes and of tags. One of each beats any number of the next.
pub type Specificity = (Int, Int, Int)

// `is_child` says that a `>` comes before it.
pub data Step { is_child: Bool, pattern: Compound }

// `steps` starts with the outermost.
pub data Selector { steps: List<Step>, box: BoxKind }

// A selector matches this box of each of these elements, which are positions in the outline.
// They're a set, so that a move can be checked for all of them at once.
pub data Match { specificity: Specificity, box: BoxKind, elements: BitSet }

// What CSS counts as whitespace.
pub const spaces = ascii_set(" \t\r\n\x0c")

// Returns none for any other kind of selector.
pub fn parse(text: Str) -> Selector? {
  if has_html_comment_end(text) { return none }
  (path, box) = split_off_box(text.trim_chars(spaces))
  var steps = List<Step>()
  for run in path.split('>') {
    words = run.split_in(spaces).filter(word => word != "")
    if words.is_empty() { return none }
    for at, word in words {
      is_child = at == 0 and not steps.is_empty()
      steps.push(Step { is_child, pattern: try outline.parse_compound(word) })
    }
  }

  Selector { steps, box }
}

// A box that has nothing just before it belongs to `*`.
fn split_off_box(text: Str) -> (Text, BoxKind) {
  (rest, name) = text.cut_last(':')
  box: BoxKind = match name?.lower_ascii() else "" {
    "before" => :before
    "after" => :after
    else => return (text, :own)
  }

  path = rest.trim_suffix(":")
  has_owner = path.bytes.last() is some(last) and last != '>' and not spaces.has(last)
  (if has_owner { path } else { "{path}*" }, box)
}

// A browser doesn't read `-->` as a name and a `>`, unless the dashes end a longer name.
fn has_html_comment_end(text: Str) -> Bool {
  pieces = tokens.pieces(text)
  any at in 1..pieces.size { pieces[at - 1].text == "--" and pieces[at].text == ">" }
}

pub fn Selector.text(self) -> Text {
  @steps.map(step => "{if step.is_child { "> " } else { "" }}{step.pattern.text()}").join(" ")
    + @box.suffix
}

pub fn Selector.specificity(self) -> Specificity {
  qualifiers = @steps.flat_map(step => step.pattern.qualifiers)
  ids = qualifiers.count(each => each is :id(_))
  tags = @steps.count(step => not fits_any_tag(step.pattern))
  (ids, qualifiers.size - ids, if @box is :own { tags } else { tags + 1 })
}

fn fits_any_tag(pattern: Compound) -> Bool { pattern.tag is none or pattern.tag == "*" }

fn describes(pattern: Compound, name: Compound) -> Bool {
  (fits_any_tag(pattern) or pattern.tag == name.tag)
    and pattern.qualifiers.all(each => name.qualifiers.has(each))
}

// Says for each element whether the selector matches it.
fn Selector.matches(self, page: Outline) -> List<Bool> {
  // Whether the steps so far can end at each element.
  var ends = List<Bool>()
  for index, step in @steps {
    starts = if index == 0 {
      List.filled(page.elements.size, true)
    } else {
      beneath(ends, page, step.is_child)
    }

    ends = List.filled_by(
      starts.size,
      at => starts[at] and describes(step.pattern, page.elements[at].name),
    )
  }

  ends
}

// Hands each element's answer down to its children, or to all that's inside it.
fn beneath(ends: [Bool], page: Outline, only_children: Bool) -> List<Bool> {
  var starts = List<Bool>()
  for element in page.elements {
    starts.push(
      element.parent is some(parent) and (ends[parent] or (not only_children and starts[parent]))
    )
  }

  starts
}

// Returns what a list of selectors matches, in their order. No match is empty.
pub fn match_all(selectors: [Selector], page: Outline) -> List<Match> {
  var matches = List<Match>()
  for selector in selectors {
    var elements = BitSet.new()
    for element, is_match in selector.matches(page) {
      if is_match { elements.add(element) }
    }

    if not elements.is_empty() {
      matches.push(Match { specificity: selector.specificity(), box: selector.box, elements })
    }
  }

  matches
}

pub fn Match.covers(self, scene: Scene) -> Bool {
  @box == scene.box and @elements.has(scene.element)
}

// In a list of selectors, the most specific one that matches is the one that counts.
pub fn specificity_in(matches: [Match], scene: Scene) -> Specificity? {
  claim match result {
    some(best) => (any each in matches { each.covers(scene) and each.specificity == best })
      and every each in matches { not each.covers(scene) or each.specificity <= best }
    none => every each in matches { not each.covers(scene) }
  }

  var best: Specificity? = none
  for each in matches {
    if each.covers(scene) and not (best is some(held) and held >= each.specificity) {
      best = each.specificity
    }
  }

  best
}

// Returns what both lists match with equally specific selectors.
pub fn ties(upper: [Match], lower: [Match]) -> List<Match> {
  var found = List<Match>()
  for one in upper {
    for other in lower {
      if one.tie_with(other) is some(tie) { found.push(tie) }
    }
  }

  found
}

fn Match.tie_with(self, other: Match) -> Match? {
  if @specificity != other.specificity
      or @box != other.box
      or not @elements.has_any(other.elements) {
    return none
  }

  var tie = self
  tie.elements.retain_all(other.elements)
  tie
}
