// Selectors made of tags, ids, classes, states, ancestors and parents, such as `#nav > li a:hover`.
import bitset { BitSet }
import ./outline { Compound, Element, Outline }
import ./scenes { BoxKind, Scene }
import ./situations { Condition }
import ./tokens
import ./whitespace { spaces }

// A selector's count of ids, of classes and states, and of tags. One of each beats any number of
// the next.
pub type Specificity = (Int, Int, Int)

// `is_child` says that a `>` comes before it.
pub data Step { is_child: Bool, pattern: Compound }

// `steps` starts with the outermost.
pub data Selector { steps: List<Step>, box: BoxKind }

// A selector matches this box of each of these elements, whenever the condition holds on its path.
// They're a set of positions in the outline, so that a move can be checked for all of them at once.
pub data Match { specificity: Specificity, box: BoxKind, condition: Condition, elements: BitSet }

// Returns none for any other kind of selector.
pub fn parse(text: Str) -> Selector? {
  if has_html_comment_end(text) { return none }
  (path, box) = split_off_box(text.trim_chars(spaces))
  var steps = List<Step>()
  for run in path.split('>') {
    words = run.split_in(spaces).filter(word => word != "")
    if words.is_empty() { return none }
    for at, word in words {
      is_child = at == 0 and not steps.is_empty()
      steps.push(Step { is_child, pattern: try outline.parse_compound(word) })
    }
  }

  Selector { steps, box }
}

// A box that has nothing just before it belongs to `*`.
fn split_off_box(text: Str) -> (Text, BoxKind) {
  (rest, name) = text.cut_last(':')
  box: BoxKind = match name?.lower_ascii() else "" {
    "before" => :before
    "after" => :after
    else => return (text, :own)
  }

  path = rest.trim_suffix(":")
  has_owner = path.bytes.last() is some(last) and last != '>' and not spaces.has(last)
  (if has_owner { path } else { "{path}*" }, box)
}

// A browser doesn't read `-->` as a name and a `>`, unless the dashes end a longer name.
fn has_html_comment_end(text: Str) -> Bool {
  pieces = tokens.pieces(text)
  any at in 1..pieces.size { pieces[at - 1].text == "--" and pieces[at].text == ">" }
}

pub fn Selector.text(self) -> Text {
  @steps.map(step => "{if step.is_child { "> " } else { "" }}{step.pattern.text()}").join(" ")
    + @box.suffix
}

pub fn Selector.specificity(self) -> Specificity {
  qualifiers = @steps.flat_map(step => step.pattern.qualifiers)
  ids = qualifiers.count(each => each is :id(_))
  tags = @steps.count(step => not fits_any_tag(step.pattern))
  (ids, qualifiers.size - ids, if @box is :own { tags } else { tags + 1 })
}

fn fits_any_tag(pattern: Compound) -> Bool { pattern.tag is none or pattern.tag == "*" }

// Whether the element fits, leaving aside any states.
fn describes(pattern: Compound, name: Compound) -> Bool {
  (fits_any_tag(pattern) or pattern.tag == name.tag)
    and pattern.qualifiers.all(each => each is :state(_) or name.qualifiers.has(each))
}

// Returns what it takes for the element to fit, or none if it never does.
fn condition_for(pattern: Compound, element: Element) -> Condition? {
  if not describes(pattern, element.name) { return none }
  var condition = Condition {}
  for qualifier in pattern.qualifiers {
    :state(state) = qualifier else continue
    if not element.can_be(state) { return none }
    condition = try condition.joined(Condition.of_state(state, element.depth))
  }

  condition
}

// Conditions of which any one will do. None of them implies another.
type Ways { conditions: List<Condition> = [] }

fn Ways.add(edit self, condition: Condition) {
  if @conditions.any(known => condition.implies(known)) { return }
  @conditions.retain(known => not known.implies(condition))
  @conditions.push(condition)
}

// Returns the elements that the selector can match, in order, and what it takes to match each.
fn Selector.ways(self, page: Outline) -> Map<Size, Ways> {
  var reached = Map<Size, Ways>()
  for index, step in @steps {
    outer = replace(edit reached, Map())
    for at, element in page.elements {
      own = condition_for(step.pattern, element) else continue
      ways = if index == 0 {
        Ways { conditions: [own] }
      } else {
        step.ways_from(outer, page, at, own)
      }

      if not ways.conditions.is_empty() { reached[at] = ways }
    }

    if reached.is_empty() { break }
  }

  reached
}

// Tries each ancestor that the steps before this one reached. The nearest isn't enough, since one
// that's further out may need other states.
fn Step.ways_from(
  self,
  outer: Map<Size, Ways>,
  page: Outline,
  element: Size,
  own: Condition,
) -> Ways {
  var ways = Ways {}, next = page.elements[element].parent
  while next is some(ancestor) {
    if outer.get(ancestor) is some(so_far) {
      for condition in so_far.conditions {
        if condition.joined(own) is some(both) { ways.add(both) }
      }
    }

    next = if @is_child { none } else { page.elements[ancestor].parent }
  }

  ways
}

// Returns what a list of selectors matches, in their order. No match is empty or impossible.
pub fn match_all(selectors: [Selector], page: Outline) -> List<Match> {
  var matches = List<Match>()
  for selector in selectors {
    var groups = Map<Condition, BitSet>()
    for element, ways in selector.ways(page) {
      for condition in ways.conditions {
        groups.get_or_insert(condition, BitSet.new()).add(element)
      }
    }

    specificity = selector.specificity()
    for condition, elements in groups {
      matches.push(Match { specificity, box: selector.box, condition, elements })
    }
  }

  matches
}

pub fn Match.covers(self, scene: Scene) -> Bool {
  @box == scene.box and @elements.has(scene.element) and @condition.holds_in(scene.situation)
}

pub spec fn any_covers(matches: [Match], scene: Scene) -> Bool {
  any each in matches { each.covers(scene) }
}

pub spec fn covers_with(matches: [Match], scene: Scene, specificity: Specificity) -> Bool {
  any each in matches { each.covers(scene) and each.specificity == specificity }
}

// In a list of selectors, the most specific one that matches is the one that counts.
pub fn specificity_in(matches: [Match], scene: Scene) -> Specificity? {
  claim match result {
    some(best) => covers_with(matches, scene, best)
      and every each in matches { not each.covers(scene) or each.specificity <= best }
    none => every each in matches { not each.covers(scene) }
  }

  var best: Specificity? = none
  for each in matches {
    if each.covers(scene) and not (best is some(held) and held >= each.specificity) {
      best = each.specificity
    }
  }

  best
}

// Returns what both lists match at once, with equally specific selectors.
pub fn ties(upper: [Match], lower: [Match]) -> List<Match> {
  claim every scene: Scene, specificity: Specificity {
    covers_with(result, scene, specificity)
      == (covers_with(upper, scene, specificity) and covers_with(lower, scene, specificity))
  }

  var found = List<Match>()
  for row, one in upper {
    invariant every scene: Scene, specificity: Specificity {
      covers_with(found, scene, specificity)
        == (covers_with(upper[..row], scene, specificity)
          and covers_with(lower, scene, specificity))
    }

    spec before = found
    for column, other in lower {
      invariant every scene: Scene, specificity: Specificity {
        covers_with(found, scene, specificity)
          == (covers_with(before, scene, specificity)
            or (one.covers(scene)
              and one.specificity == specificity
              and covers_with(lower[..column], scene, specificity)))
      }

      if one.tie_with(other) is some(tie) { found.push(tie) }
    }
  }

  found
}

fn Match.tie_with(self, other: Match) -> Match? {
  claim if result is some(tie) { tie.specificity == @specificity }
  claim every scene: Scene {
    (result is some(tie) and tie.covers(scene))
      == (@specificity == other.specificity and @covers(scene) and other.covers(scene))
  }

  if @specificity != other.specificity
      or @box != other.box
      or not @elements.has_any(other.elements) {
    return none
  }

  var tie = Match { ..self, condition: try @condition.joined(other.condition) }
  tie.elements.retain_all(other.elements)
  tie
}
