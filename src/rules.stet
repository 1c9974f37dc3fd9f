// A rule that the program understands: which sample elements it matches, and what it sets on them.
import bitset { BitSet }
import ./outline { Outline }
import ./properties
import ./selectors { Match, Selector }
import ./tokens
import ./whitespace { collapsed }

pub data Declaration { property: Text, value: Text, is_important: Bool }

// What a rule gives one longhand property.
pub data Setting { value: Text, is_important: Bool }

pub type Rule {
  pub readonly selectors: List<Selector>,
  pub readonly declarations: List<Declaration>,
  pub readonly matches: List<Match>,
  pub readonly settings: Map<Text, Setting>,  // by longhand property
}

// Why a rule isn't understood.
pub type Obstacle = at_rule | unfinished | selector(Text) | property(Text) | declaration(Text)

pub fn Obstacle.text(self) -> Text {
  match self {
    :at_rule => "it's an at-rule"
    :unfinished => "its end can't be found"
    :selector(text) =>
      "the selector “{text}” isn't just tags, classes and the other parts that the help lists"
    :property(name) => "the property “{name}” is unknown, and might overlap others"
    :declaration(text) => "“{text}” is damaged, nested or meant for only some browsers"
  }
}

const vendor_prefixes = ["-webkit-", "-moz-", "-ms-", "-o-"]

// Reads a rule from the text before its braces and the text between them.
pub fn parse(head: Str, body: Str, page: Outline) -> Rule {
  var listed = List<Selector>()
  for text in tokens.split_outside(head, ",") {
    listed.push(parse_selector(text) else fail Obstacle.selector(collapsed(text)))
  }

  (declarations, settings) = parse_body(body)
  Rule { matches: selectors.match_all(listed, page), selectors: listed, declarations, settings }
}

// This rule with other text between its braces. It's quicker than matching the selectors again.
pub fn Rule.with_body(self, body: Str) -> Rule {
  (declarations, settings) = parse_body(body)
  Rule { selectors: @selectors, matches: @matches, declarations, settings }
}

fn parse_body(body: Str) -> (List<Declaration>, Map<Text, Setting>) {
  var declarations = List<Declaration>(), settings = Map<Text, Setting>()
  for text in tokens.split_outside(body, ";") {
    if tokens.simplified(text) == "" { continue }
    declaration = parse_declaration(text) else fail Obstacle.declaration(collapsed(text))
    declaration.apply_to(edit settings)
    declarations.push(declaration)
  }

  (declarations, settings)
}

fn parse_selector(text: Str) -> Selector? { selectors.parse(try tokens.simplified(text)) }

pub fn parse_declaration(text: Str) -> Declaration? {
  [name_text, rest] = tokens.split_outside(text, ":") else return none
  name = try tokens.simplified(name_text)
  if not tokens.is_name(name) or name == "--" { return none }

  parts = tokens.split_outside(rest, "!")
  is_important = parts.size == 2 and tokens.simplified(parts[1])?.lower_ascii() == "important"
  if parts.size > 1 and not is_important { return none }

  value = try tokens.simplified(parts[0])
  if value.is_empty() or is_for_one_vendor(value) { return none }
  Declaration {
    property: if name.starts_with("--") { name } else { name.lower_ascii() },
    value,
    is_important,
  }
}

// Other browsers drop such a value, so which rule wins would depend on the browser.
fn is_for_one_vendor(value: Str) -> Bool {
  tokens.pieces(value).any(piece => {
    vendor_prefixes.any(prefix => piece.text.lower_ascii().starts_with(prefix))
  })
}

// Within a rule the later declaration wins, unless only the earlier one is important.
fn Declaration.apply_to(self, edit settings: Map<Text, Setting>) {
  shares = properties.expand(@property, @value) else fail Obstacle.property(@property)
  for (longhand, value) in shares {
    if @is_important or settings.get(longhand)?.is_important != true {
      settings[longhand] = Setting { value, is_important: @is_important }
    }
  }
}

// The elements that it matches, or whose boxes it does.
pub fn Rule.samples(self) -> BitSet {
  var samples = BitSet.new()
  for each in @matches { samples.add_all(each.elements) }
  samples
}

// Returns the declaration that gives a longhand property its value in this rule.
pub fn Rule.source_of(self, longhand: Str) -> Declaration? {
  setting = try @settings.get(longhand)
  copy @declarations.last_where(
    each => each.is_important == setting.is_important and each.longhands().has(longhand)
  )
}

pub fn Declaration.longhands(self) -> List<Text> {
  shares = properties.expand(@property, @value) else panic("a rule's properties are all known")
  shares.map(((longhand, _)) => copy longhand)
}

pub fn Declaration.text(self) -> Text {
  "{@property}: {@value}" + if @is_important { " !important" } else { "" }
}

// Alphabetical order ignores case, even in the name of a custom property.
pub fn Declaration.sort_key(self) -> Text { @property.lower_ascii() }

pub fn Rule.selector_text(self) -> Text { @selectors.map(selector => selector.text()).join(", ") }

pub fn Rule.body_text(self) -> Text { @declarations.map(each => each.text()).join("; ") }

// Rules have the same key if they list the same selectors, in any order.
pub fn Rule.selectors_key(self) -> List<Text> { sorted_set(@selectors.map(each => each.text())) }

// Rules have the same key if they have the same declarations, in any order that has the same
// effect, even in a browser that needs their fallbacks.
pub fn Rule.declarations_key(self) -> List<Text> {
  sorted_set(fallbacks(@declarations)
    .map(((longhand, _), chain) => { "{longhand} is {chain.map(each => each.text()).join("; ")}" }))
}

// The declarations that set each longhand, with and without !important. A browser uses the last one
// that it understands, so a declaration that's repeated only counts where it comes last.
pub fn fallbacks(declarations: [Declaration]) -> Map<(Text, Bool), List<Declaration>> {
  var chains = Map<(Text, Bool), List<Declaration>>()
  for declaration in declarations {
    for longhand in declaration.longhands() {
      edit chain = chains.get_or_insert((longhand, declaration.is_important), [])
      chain.retain(earlier => earlier != declaration)
      chain.push(declaration)
    }
  }

  chains
}

fn sorted_set(take texts: List<Text>) -> List<Text> {
  texts.sort()
  texts.dedup()
  texts
}
