// A section is a heading and the items below it, up to the next heading.
part proofs/sections

import ./cascade { looks_same, only_wins, winner }
import ./contents { same_contents }
import ./moves { Stop, Trip, is_safe_move, moved, rules_out, travel }
import ./paring
import ./sheets { Entry, Item }

// `start` is the heading's position, and `end` is just past the last item.
pub data Section { start: Size, end: Size } where start < end

pub spec fn headings(items: [Entry]) -> [Entry] { items.filter(item => item.is_heading()) }

pub spec fn has_no_heading(items: [Entry], start: Int, end: Int) -> Bool {
  every at in 0..items.size {
    if start <= at < end { not items[at].is_heading() }
  }
}

pub spec fn is_section(items: [Entry], start: Int, end: Int) -> Bool {
  0 <= start < end <= items.size
    and items[start].is_heading()
    and has_no_heading(items, start + 1, end)
    and (end == items.size or items[end].is_heading())
}

// Returns the section that holds this position, or none above the first heading.
pub fn around(items: [Entry], at: Size) -> Section? {
  claim match result {
    some(section) =>
      is_section(items, section.start, section.end) and section.start <= at < section.end
    none => has_no_heading(items, 0, at + 1)
  }

  start = try items[..at + 1].find_last_where(item => item.is_heading())
  below = items[at + 1..]
  Section { start, end: at + 1 + (below.find_where(item => item.is_heading()) else below.size) }
}

pub fn all(items: [Entry]) -> List<Section> {
  var found = List<Section>()
  for at, item in items {
    if item.is_heading() and around(items, at) is some(section) { found.push(section) }
  }

  found
}

// Moves an item into a section, as near to its end as is safe. If it can't get there at all,
// nothing changes, and the trip says where it was stopped and why.
pub fn gather(edit items: List<Entry>, from: Size, section: Section) -> Trip {
  require from < items.size and section.end <= items.size
  claim looks_same(old items, items)
  claim is_safe_move(old items, from, 1, result.reached)

  // Where the item would be once it's just inside the section, and once it's the last there.
  spec nearest = from.clamp(section.start, section.end)
  spec last = if from >= section.end { section.end } else { section.end - 1 }
  claim match result.stop {
    none => identical(items, moved(old items, from, 1, result.reached))
      and nearest <= result.reached <= last
      and (result.reached == last or not is_safe_move(old items, from, 1, result.reached + 1))
    some(stop) => identical(items, old items) and rules_out(stop, items, from, 1, nearest)
  }

  var draft = copy items
  is_from_below = from >= section.end
  trip = travel(edit draft, from, if is_from_below { section.end } else { section.end - 1 })
  has_arrived = if is_from_below { trip.stop is none } else { trip.reached >= section.start }
  if not has_arrived {
    prove if trip.stop is some(stop) { rules_out(stop, items, from, 1, nearest) } by {
      if trip.stop is some(stop) {
        moves.ruled_out_beyond(
          stop,
          items,
          from,
          1,
          trip.reached + if is_from_below { -1 } else { 1 },
          nearest,
        )
      }
    }

    return trip
  }

  items = draft
  Trip { reached: trip.reached, stop: none }
}

// Has two neighboring sections trade places, or else changes nothing and says why they can't.
// `won` has the properties that each of the lower one's items ever wins.
pub fn trade(edit items: List<Entry>, upper: Section, lower: Section, won: [List<Text>]) -> Stop? {
  require upper.end == lower.start and lower.end <= items.size
  require won.size == lower.end - lower.start
  proved require every at in 0..won.size { only_wins(items, lower.start + at, won[at]) }
  claim looks_same(old items, items)
  claim result is none or identical(items, old items)

  spec size = lower.end - lower.start
  claim match result {
    none => identical(items, moved(old items, lower.start, size, upper.start))
      and is_safe_move(old items, lower.start, size, upper.start)
    some(stop) => rules_out(stop, items, lower.start, size, upper.start)
  }

  var draft = copy items
  for at in lower.start..lower.end {
    // The lower section's items go up one at a time, and those before `at` have arrived safely.
    invariant identical(draft, moves.traded(items, upper.start, lower.start, at))
      and looks_same(items, draft)
    invariant at == lower.start
      or moves.passes_no_kept(items, lower.start, at - lower.start, upper.start)

    to = upper.start + at - lower.start

    // `won` is still true of this item, though those before it have gone up.
    proof moves.trade_adds_no_wins(items, upper.start, lower.start, at, at, won[at - lower.start])
    if moves.lift(edit draft, at, to, won[at - lower.start]) { continue }
    trip = travel(edit draft, at, to)
    if trip.stop is some(stop) {
      proof stop_holds_for_all(
        stop,
        items,
        upper.start,
        lower.start,
        at,
        lower.end,
        trip.reached - 1,
      )
      return paring.simplest(stop, items, upper.start, lower.start, lower.end)
    }
  }

  items = draft
  none
}

// Returns none if a comment can't hold this name, or it wouldn't be read back the same.
pub fn new_heading(name: Str, newline: Str) -> Entry? {
  claim if result is some(heading) { heading.is_heading() }

  source = "/* == {name} == */"
  if name.contains("*/") or name.has_controls() or sheets.heading_name(source) != name {
    return none
  }

  Frozen.of(Item { kind: :heading(name), gap: newline.repeat(2), source })
}

pub fn add_heading(edit items: List<Entry>, at: Size, heading: Entry) {
  require at <= items.size and heading.is_heading()
  claim looks_same(old items, items) and same_contents(old items, items)
  claim identical(items, (old items)[..at] + [heading] + (old items)[at..])

  items.insert(at, heading)
  proof heading_has_no_effect(items, at)
}

// The section's items join the section above.
pub fn remove_heading(edit items: List<Entry>, at: Size) {
  require at < items.size and items[at].is_heading()
  claim looks_same(old items, items) and same_contents(old items, items)
  claim identical(items, (old items)[..at] + (old items)[at + 1..])

  proof heading_has_no_effect(items, at)
  _ = items.remove(at)
}
