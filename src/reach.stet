// Moves the selection, which is one item or a heading's whole section, and finds how far it can go.
import ./cascade { looks_same }
import ./moves { Stop }
import ./sections { Section, is_heading }
import ./sheets { Entry }

pub type Direction = up | down
pub type Distance = one_step | all_the_way

// `by` is the position of the item, or of the section's heading, that can't be passed.
pub data Blocker { by: Size, stop: Stop }

// `position` is where the selection starts afterward. With no blocker, it either went as far as was
// asked or came to the end of the sheet.
pub data Journey { position: Size, blocker: Blocker? }

// The selection can go anywhere from row `top` to just before row `end`.
pub data Reach { top: Size, end: Size, above: Blocker?, below: Blocker? }

pub fn go(
  edit items: List<Entry>,
  from: Size,
  direction: Direction,
  distance: Distance,
) -> Journey {
  claim looks_same(old items, items)

  if is_heading(items[from]) { return move_section(edit items, from, direction, distance) }
  to = match (direction, distance) {
    (:up, :one_step) => max(from - 1, 0)
    (:up, :all_the_way) => 0
    (:down, :one_step) => min(from + 1, items.size - 1)
    (:down, :all_the_way) => items.size - 1
  }

  trip = moves.travel(edit items, from, to)
  by = if direction is :up { trip.reached - 1 } else { trip.reached + 1 }
  Journey { position: trip.reached, blocker: trip.stop.map(stop => Blocker { by, stop }) }
}

// A section doesn't go above the items that have no heading, since it would take them in.
fn move_section(
  edit items: List<Entry>,
  from: Size,
  direction: Direction,
  distance: Distance,
) -> Journey {
  claim looks_same(old items, items)

  var position = from
  loop {
    own = section_at(items, position)
    other = neighbor(items, own, direction) else break
    (upper, lower) = if direction is :up { (other, own) } else { (own, other) }
    if sections.trade(edit items, upper, lower) is some(stop) {
      return Journey { position, blocker: Blocker { by: other.start, stop } }
    }

    position = if direction is :up { other.start } else { position + other.end - other.start }
    if distance is :one_step { break }
  }

  Journey { position, blocker: none }
}

fn section_at(items: [Entry], heading: Size) -> Section {
  sections.around(items, heading) else panic("a heading starts a section")
}

fn neighbor(items: [Entry], section: Section, direction: Direction) -> Section? {
  beside = if direction is :up { section.start - 1 } else { section.end }
  if 0 <= beside < items.size { sections.around(items, beside) } else { none }
}

// How many items move with the one at `at`, counting itself.
pub fn selection_size(items: [Entry], at: Size) -> Size {
  if is_heading(items[at]) { section_at(items, at).end - at } else { 1 }
}

// Tries both ways on copies, so what's shown is just what `go` would do.
pub fn measure(items: [Entry], from: Size) -> Reach {
  var raised = copy items, lowered = copy items
  up = go(edit raised, from, :up, :all_the_way)
  down = go(edit lowered, from, :down, :all_the_way)
  end = down.position + selection_size(items, from)
  Reach { top: up.position, end, above: up.blocker, below: down.blocker }
}

// Returns what keeps a single item out of a section, or none if it can get in.
pub fn Reach.blocker_before(self, section: Section) -> Blocker? {
  if section.end < @top { @above } else if section.start >= @end { @below } else { none }
}
