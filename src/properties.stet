// The properties that the program knows, and which of them overlap. `margin` competes with
// `margin-top`, so a property that isn't listed here could compete with anything.
//
// Before adding a property, check that each shorthand that sets or resets it lists it too.
import ./tokens

// Shorthands whose one to four values are for the top, right, bottom and left.
const box_shorthands = """
  margin: margin-top margin-right margin-bottom margin-left
  padding: padding-top padding-right padding-bottom padding-left
  inset: top right bottom left
  border-width: border-top-width border-right-width border-bottom-width border-left-width
  border-style: border-top-style border-right-style border-bottom-style border-left-style
  border-color: border-top-color border-right-color border-bottom-color border-left-color
  """

// Other shorthands, and old names for a property.
const other_shorthands = """
  animation: animation-name animation-duration animation-timing-function animation-delay
    animation-iteration-count animation-direction animation-fill-mode animation-play-state
  background: background-color background-image background-position background-size
    background-repeat background-attachment background-origin background-clip
  border: border-top-width border-right-width border-bottom-width border-left-width
    border-top-style border-right-style border-bottom-style border-left-style
    border-top-color border-right-color border-bottom-color border-left-color border-image
  border-top: border-top-width border-top-style border-top-color
  border-right: border-right-width border-right-style border-right-color
  border-bottom: border-bottom-width border-bottom-style border-bottom-color
  border-left: border-left-width border-left-style border-left-color
  border-radius: border-top-left-radius border-top-right-radius border-bottom-right-radius
    border-bottom-left-radius
  column-rule: column-rule-width column-rule-style column-rule-color
  columns: column-width column-count
  flex: flex-grow flex-shrink flex-basis
  flex-flow: flex-direction flex-wrap
  font: font-size font-family font-style font-weight font-variant font-stretch line-height
    font-kerning font-feature-settings font-size-adjust
  gap: row-gap column-gap
  grid-area: grid-row-start grid-column-start grid-row-end grid-column-end
  grid-column: grid-column-start grid-column-end
  grid-column-gap: column-gap
  grid-gap: row-gap column-gap
  grid-row: grid-row-start grid-row-end
  grid-row-gap: row-gap
  grid-template: grid-template-rows grid-template-columns grid-template-areas
  list-style: list-style-type list-style-position list-style-image
  outline: outline-width outline-style outline-color
  overflow: overflow-x overflow-y
  place-content: align-content justify-content
  place-items: align-items justify-items
  place-self: align-self justify-self
  text-decoration: text-decoration-line text-decoration-style text-decoration-color
    text-decoration-thickness
  transition: transition-property transition-duration transition-timing-function transition-delay
    transition-behavior
  word-wrap: overflow-wrap
  """

// Properties that none of those set.
const standalone = """
  accent-color appearance aspect-ratio backdrop-filter backface-visibility border-collapse
  border-spacing box-shadow box-sizing caption-side caret-color clear clip clip-path color
  color-scheme content counter-increment counter-reset cursor direction display empty-cells fill
  filter float grid-auto-columns grid-auto-flow grid-auto-rows height hyphens isolation
  letter-spacing max-height max-width min-height min-width mix-blend-mode object-fit
  object-position opacity order orphans outline-offset page-break-after page-break-before
  page-break-inside perspective pointer-events position quotes resize rotate scale scroll-behavior
  stroke stroke-width tab-size table-layout text-align text-indent text-overflow text-rendering
  text-shadow text-transform text-underline-offset touch-action transform transform-origin
  translate unicode-bidi user-select vertical-align visibility white-space widows width will-change
  word-break word-spacing z-index zoom -moz-osx-font-smoothing -webkit-font-smoothing
  -webkit-overflow-scrolling -webkit-tap-highlight-color
  """

// A word that ends in a colon is a shorthand, and the words after it are what it sets.
fn parse_shorthands(listing: Str) -> Map<Text, List<Text>> {
  var shorthands = Map<Text, List<Text>>(), current = ""
  for word in listing.words() {
    if word.strip_suffix(":") is some(name) {
      current = name
    } else {
      shorthands.get_or_insert(current, []).push(word)
    }
  }

  shorthands
}

const box_sides = parse_shorthands(box_shorthands)
const shorthand_parts = parse_shorthands("{box_shorthands}\n{other_shorthands}")

const longhands: Set<Text> = Set.of(
  standalone.words().map(word => "{word}") + shorthand_parts.values().flat_map(names => names)
)

// Returns the longhand properties that a declaration sets, each with its value, or none if the
// property is unknown. Two values are equal only if they surely mean the same.
pub fn expand(property: Str, value: Str) -> List<(Text, Text)>? {
  if property.starts_with("--") or longhands.has(property) { return [(property, value)] }
  if box_sides.get(property) is some(sides) and side_values(value) is some(values) {
    return List.filled_by(4, side => (copy sides[side], copy values[side]))
  }

  parts = try shorthand_parts.get(property)
  share = if parts.size == 1 { "{value}" } else { "{value} (by {property})" }
  parts.map(part => (copy part, copy share))
}

fn side_values(value: Str) -> [Str; 4]? {
  words = value.words().list()

  // Any other word, such as var(--gaps), might stand for several values.
  if not words.all(word => tokens.is_one_value(word)) { return none }
  match words {
    [all] => [all, all, all, all]
    [vertical, horizontal] => [vertical, horizontal, vertical, horizontal]
    [top, horizontal, bottom] => [top, horizontal, bottom, horizontal]
    [top, right, bottom, left] => [top, right, bottom, left]
    else => none
  }
}
