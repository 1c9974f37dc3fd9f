// A section is a heading and the items below it, up to the next heading.
part proofs/sections

import ./cascade { looks_same, winner }
import ./moves { Stop, Trip, travel }
import ./sheets { Entry, Item }

// `start` is the heading's position, and `end` is just past the last item.
pub data Section { start: Size, end: Size } where start < end

pub fn is_heading(item: Entry) -> Bool { item.kind is :heading(_) }

// Returns the section that holds this position, or none above the first heading.
pub fn around(items: [Entry], at: Size) -> Section? {
  start = try items[..at + 1].find_last_where(item => is_heading(item))
  below = items[at + 1..]
  Section { start, end: at + 1 + (below.find_where(item => is_heading(item)) else below.size) }
}

pub fn all(items: [Entry]) -> List<Section> {
  var found = List<Section>()
  for at, item in items {
    if is_heading(item) and around(items, at) is some(section) { found.push(section) }
  }

  found
}

// Moves an item into a section, as near to its end as is safe. If it can't get there at all,
// nothing changes, and the trip says where it was stopped and why.
pub fn gather(edit items: List<Entry>, from: Size, section: Section) -> Trip {
  claim looks_same(old items, items)

  var draft = copy items
  is_from_below = from >= section.end
  trip = travel(edit draft, from, if is_from_below { section.end } else { section.end - 1 })
  has_arrived = if is_from_below { trip.stop is none } else { trip.reached >= section.start }
  if not has_arrived { return trip }
  items = draft
  Trip { reached: trip.reached, stop: none }
}

// Has two neighboring sections trade places, or else changes nothing and says why they can't.
pub fn trade(edit items: List<Entry>, upper: Section, lower: Section) -> Stop? {
  require upper.end == lower.start
  claim looks_same(old items, items)
  claim result is none or identical(items, old items)

  var draft = copy items
  for at in lower.start..lower.end {
    if travel(edit draft, at, upper.start + at - lower.start).stop is some(stop) { return stop }
  }

  items = draft
  none
}

// Returns none if a comment can't hold this name, or it wouldn't be read back the same.
pub fn new_heading(name: Str, newline: Str) -> Entry? {
  claim if result is some(heading) { is_heading(heading) }

  source = "/* == {name} == */"
  if name.contains("*/") or name.has_controls() or sheets.heading_name(source) != name {
    return none
  }

  Frozen.of(Item { kind: :heading(name), gap: newline.repeat(2), source })
}

pub fn add_heading(edit items: List<Entry>, at: Size, heading: Entry) {
  require at <= items.size and is_heading(heading)
  claim looks_same(old items, items)

  items.insert(at, heading)
  proof heading_has_no_effect(items, at)
}

// The section's items join the section above.
pub fn remove_heading(edit items: List<Entry>, at: Size) {
  require at < items.size and is_heading(items[at])
  claim looks_same(old items, items)

  proof heading_has_no_effect(items, at)
  _ = items.remove(at)
}
