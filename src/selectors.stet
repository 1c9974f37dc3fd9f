// Selectors made of tags, ids, classes, ancestors and parents, such as `#nav > li a.more`.
import ./outline { Compound, Outline }
import ./tokens

// A selector's count of ids, of classes and of tags. One of each beats any number of the next.
pub type Specificity = (Int, Int, Int)

// `is_child` says that a `>` comes before it.
pub data Step { is_child: Bool, pattern: Compound }

// `steps` starts with the outermost.
pub data Selector { steps: List<Step> }

// What CSS counts as whitespace.
pub const spaces = ascii_set(" \t\r\n\x0c")

// Returns none for any other kind of selector.
pub fn parse(text: Str) -> Selector? {
  if has_html_comment_end(text) { return none }
  var steps = List<Step>()
  for run in text.split('>') {
    words = run.split_in(spaces).filter(word => word != "")
    if words.is_empty() { return none }
    for at, word in words {
      is_child = at == 0 and not steps.is_empty()
      steps.push(Step { is_child, pattern: try outline.parse_compound(word) })
    }
  }

  Selector { steps }
}

// A browser doesn't read `-->` as a name and a `>`, unless the dashes end a longer name.
fn has_html_comment_end(text: Str) -> Bool {
  pieces = tokens.pieces(text)
  any at in 1..pieces.size { pieces[at - 1].text == "--" and pieces[at].text == ">" }
}

pub fn Selector.text(self) -> Text {
  @steps.map(step => "{if step.is_child { "> " } else { "" }}{step.pattern.text()}").join(" ")
}

pub fn Selector.specificity(self) -> Specificity {
  qualifiers = @steps.flat_map(step => step.pattern.qualifiers)
  ids = qualifiers.count(each => each is :id(_))
  (ids, qualifiers.size - ids, @steps.count(step => not fits_any_tag(step.pattern)))
}

fn fits_any_tag(pattern: Compound) -> Bool { pattern.tag is none or pattern.tag == "*" }

fn describes(pattern: Compound, name: Compound) -> Bool {
  (fits_any_tag(pattern) or pattern.tag == name.tag)
    and pattern.qualifiers.all(each => name.qualifiers.has(each))
}

// Says for each element whether the selector matches it.
fn Selector.matches(self, page: Outline) -> List<Bool> {
  // Whether the steps so far can end at each element.
  var ends = List<Bool>()
  for index, step in @steps {
    starts = if index == 0 {
      List.filled(page.elements.size, true)
    } else {
      beneath(ends, page, step.is_child)
    }

    ends = List.filled_by(
      starts.size,
      at => starts[at] and describes(step.pattern, page.elements[at].name),
    )
  }

  ends
}

// Hands each element's answer down to its children, or to all that's inside it.
fn beneath(ends: [Bool], page: Outline, only_children: Bool) -> List<Bool> {
  var starts = List<Bool>()
  for element in page.elements {
    starts.push(
      element.parent is some(parent) and (ends[parent] or (not only_children and starts[parent]))
    )
  }

  starts
}

// Returns the elements that a list of selectors matches. Each gets the specificity of the most
// specific selector that matches it.
pub fn match_all(selectors: [Selector], page: Outline) -> Map<Int, Specificity> {
  var matches = Map<Int, Specificity>()
  for selector in selectors {
    specificity = selector.specificity()
    for element, is_match in selector.matches(page) {
      if is_match {
        edit best = matches.get_or_insert(element, specificity)
        if best < specificity { best = specificity }
      }
    }
  }

  matches
}
