// Writes a rule with its declarations in alphabetical order. Each takes its comments along, and the
// indents, line breaks and semicolons stay behind, so that the rule keeps its shape.
import ./layout
import ./sheets

// `source` is the text of a rule that's understood.
pub fn of_rule(source: Str, newline: Str) -> Text {
  (head, body) = sheets.head_and_body(source)
  (places, closing) = layout.split_into_places(body)
  keys = places.map(place => place.parsed().sort_key())
  origins = List.filled_by(places.size, at => at).sorted_by(at => keys[at][..])

  var text = "{head}\{"
  for at, place in places {
    origin = places[origins[at]]
    text.add(
      if origins[at] == at { place.text() } else { place.filled(origin.occupant(), newline) }
    )
  }

  "{text}{closing}}"
}
