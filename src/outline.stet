// The sample page: one element on each line, indented beneath the element that holds it.
import unicode
import ./situations { State }
import ./tokens { is_name }
import ./whitespace { blanks }

// What may follow a tag. Only a selector can have a state.
pub type Qualifier = id(Text) | class(Text) | state(State)

// A tag and its qualifiers, as in `ul#nav.menu`. Elements and selectors are both written with
// these.
pub data Compound { tag: Text?, qualifiers: List<Qualifier> }

// `parent` is a position in the outline, before this element's own.
pub data Element { name: Compound, parent: Size?, depth: Size }

// Only a link is visited or unvisited. Any element can be in the other states.
pub fn Element.can_be(self, state: State) -> Bool {
  @name.tag == "a" or state is not :link | :visited
}

pub type Outline { pub readonly elements: List<Element> }

pub type OutlineError =
  | no_elements
  | bad_element(line: Int)
  | bad_indent(line: Int)
  | unseen_character(line: Int)

OutlineError is Shown {
  fn text(self) -> LogLine {
    match self {
      :no_elements => "it has no sample elements"
      :bad_element(line) =>
        "line {line}: expected a tag, any classes and at most one id, such as ul#nav.menu"
      :bad_indent(line) => "line {line}: the indent doesn't line up with the lines above"
      :unseen_character(line) => "line {line}: there's a no-break space or an invisible character"
    }
  }
}

const qualifier_marks = ascii_set("#.:")

// As in HTML, case matters in an id or a class but not in a tag or a state.
pub fn parse_compound(text: Str) -> Compound? {
  tag = text[..next_mark(text, 0)]
  var qualifiers = List<Qualifier>(), start = tag.size
  while start < text.size {
    end = next_mark(text, start + 1)
    qualifiers.push(try parse_qualifier(text[start], text[start + 1..end]))
    start = end
  }

  if tag.is_empty() and not qualifiers.is_empty() { return Compound { tag: none, qualifiers } }
  if tag != "*" and not is_name(tag) { return none }
  Compound { tag: tag.lower_ascii(), qualifiers }
}

fn next_mark(text: Str, start: Size) -> Size {
  if text[start..].find_in(qualifier_marks) is some(offset) { start + offset } else { text.size }
}

fn parse_qualifier(mark: u8, name: Str) -> Qualifier? {
  if not is_name(name) { return none }
  match mark {
    '#' => :id(name)
    '.' => :class(name)
    else => :state(try State.from_name(name.lower_ascii()))
  }
}

fn Qualifier.text(self) -> Text {
  match self {
    :id(name) => "#{name}"
    :class(name) => ".{name}"
    :state(state) => ":{state.name}"
  }
}

pub fn Compound.text(self) -> Text {
  (@tag else "") + @qualifiers.map(each => each.text()).join("")
}

// This is stricter than a selector. If a stray character became part of a name, the sample would
// look right on the screen, but the wrong rules would match it.
fn parse_element(text: Str, line: Int) -> Compound {
  if text.char_list().any(char => is_unseen(char)) { fail OutlineError.unseen_character(line) }
  if text.get(0)?.is_letter() != true { fail OutlineError.bad_element(line) }
  name = parse_compound(text) else fail OutlineError.bad_element(line)
  if name.qualifiers.count(each => each is :id(_)) > 1 { fail OutlineError.bad_element(line) }
  if name.qualifiers.any(each => each is :state(_)) { fail OutlineError.bad_element(line) }
  name
}

fn is_unseen(char: Char) -> Bool {
  (char.is_space() and char is not ' ' | '\t') or unicode.is_default_ignorable(char)
}

// An element that later lines may be indented beneath.
type Ancestor { position: Size, indent: Str }

pub fn parse(text: Str) -> Outline {
  // Among other line ends, a CR is a stray character, which mustn't change the samples unseen.
  lined: Text = if whitespace.newline_for(text) == "\r" { whitespace.as_lf(text) } else { text }
  var elements = List<Element>(), ancestors = List<Ancestor>()
  for index, line in lined.trim_prefix("\u{feff}").lines() {
    if line.is_blank() or line.trim().starts_with("//") { continue }
    indent = line[..line.skip(0, blanks)]
    name = parse_element(line[indent.size..].trim_end(), index + 1)

    if ancestors.find_where(ancestor => ancestor.indent == indent) is some(sibling) {
      ancestors.truncate(sibling)
    } else if ancestors.last() is some(above) and not indent.starts_with(above.indent) {
      fail OutlineError.bad_indent(index + 1)
    }

    elements.push(Element { name, parent: ancestors.last()?.position, depth: ancestors.size })
    ancestors.push(Ancestor { position: elements.size - 1, indent })
  }

  // With no samples, every move would be called safe.
  if elements.is_empty() { fail OutlineError.no_elements }
  Outline { elements }
}

// The names of an element's ancestors and then its own, so that each is at its depth.
pub fn Outline.path_names(self, position: Size) -> List<Text> {
  var names = List<Text>(), next: Size? = position
  while next is some(at) {
    names.push(@elements[at].name.text())
    next = @elements[at].parent
  }

  names.reversed()
}

// Names an element along with its ancestors, as in `body > main > p.note`.
pub fn Outline.path(self, position: Size) -> Text { @path_names(position).join(" > ") }
