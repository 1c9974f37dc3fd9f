// Selectors made of tags, classes and ancestors, such as `nav.menu a`.
import ./outline { Compound, Outline }

// A selector's count of classes and then of tags. One class beats any number of tags.
pub type Specificity = (Int, Int)

// `ancestors` starts with the outermost.
pub data Selector { ancestors: List<Compound>, subject: Compound }

// What CSS counts as whitespace.
pub const spaces = ascii_set(" \t\r\n\x0c")

// Returns none for any other kind of selector.
pub fn parse(text: Str) -> Selector? {
  var compounds = List<Compound>()
  for word in text.split_in(spaces) {
    if not word.is_empty() { compounds.push(try outline.parse_compound(word)) }
  }

  subject = try compounds.pop()
  Selector { ancestors: compounds, subject }
}

fn Selector.compounds(self) -> List<Compound> { @ancestors + [@subject] }

pub fn Selector.text(self) -> Text { @compounds().map(compound => compound.text()).join(" ") }

pub fn Selector.specificity(self) -> Specificity {
  parts = @compounds()
  (parts.sum(part => part.classes.size), parts.count(part => part.tag is not none))
}

fn describes(pattern: Compound, name: Compound) -> Bool {
  (pattern.tag is none or pattern.tag == name.tag)
    and pattern.classes.all(class => name.classes.has(class))
}

fn Selector.matches(self, page: Outline, element: Size) -> Bool {
  if not describes(@subject, page.elements[element].name) { return false }

  // Taking the nearest ancestor that fits leaves the most for the rest of the selector.
  var unmatched = @ancestors.size, next = page.elements[element].parent
  while unmatched > 0 and next is some(at) {
    if describes(@ancestors[unmatched - 1], page.elements[at].name) { unmatched -= 1 }
    next = page.elements[at].parent
  }

  unmatched == 0
}

// Returns the elements that a list of selectors matches. Each gets the specificity of the most
// specific selector that matches it.
pub fn match_all(selectors: [Selector], page: Outline) -> Map<Int, Specificity> {
  var matches = Map<Int, Specificity>()
  for selector in selectors {
    specificity = selector.specificity()
    for element in 0..page.elements.size {
      if selector.matches(page, element) {
        edit best = matches.get_or_insert(element, specificity)
        if best < specificity { best = specificity }
      }
    }
  }

  matches
}
