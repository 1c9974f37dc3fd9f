// Moves the selection, which is one item or a heading's whole section, and finds how far it can go.
part proofs/reach

import ./cascade { looks_same, only_wins }
import ./moves { Stop, is_safe_move, moved, rules_out }
import ./sections { Section, is_section }
import ./sheets { Entry }
import ./standings

pub type Direction = up | down
pub type Distance = one_step | all_the_way

// `by` is the position of the item, or of the section's heading, that can't be passed.
pub data Blocker { by: Size, stop: Stop }

// `position` is where the selection starts afterward. With no blocker, it either went as far as was
// asked or came to the end of the sheet.
pub data Journey { position: Size, blocker: Blocker? }

// The selection can go anywhere from row `top` to just before row `end`.
pub data Reach { top: Size, end: Size, above: Blocker?, below: Blocker? }

// The selection's size: one item, or a heading and all that's below it up to the next heading.
pub spec fn size_at(items: [Entry], from: Int) -> Int {
  claim result >= 1
  claim if items.get(from) is some(item) and item.is_heading() {
    is_section(items, from, from + result)
  }

  if not 0 <= from < items.size or not items[from].is_heading() { return 1 }
  below = items[from + 1..]
  1 + (below.find_where(item => item.is_heading()) else below.size)
}

// Whether the selection could be asked to start at `to`. A section only goes between other
// sections.
pub spec fn is_place(items: [Entry], from: Int, size: Int, to: Int) -> Bool {
  0 <= from < items.size
    and size > 0
    and 0 <= to <= items.size - size
    and (not items[from].is_heading()
      or (to <= from and items[to].is_heading())
      or (to > from and (to + size == items.size or items[to + size].is_heading())))
}

pub spec fn is_beyond(far: Int, near: Int, direction: Direction) -> Bool {
  if direction is :up { far < near } else { far > near }
}

spec fn has_no_place_between(items: [Entry], from: Int, size: Int, one: Int, other: Int) -> Bool {
  every to: Int {
    if min(one, other) < to < max(one, other) { not is_place(items, from, size, to) }
  }
}

// The selection can get to `position`.
pub spec fn can_go(
  items: [Entry],
  from: Int,
  size: Int,
  direction: Direction,
  position: Int,
) -> Bool {
  is_place(items, from, size, position)
    and not is_beyond(from, position, direction)
    and is_safe_move(items, from, size, position)
}

// Every place beyond `position` is ruled out for the blocker's reason, and the blocker is the next
// thing in the way. If there's no blocker, there's no such place.
pub spec fn is_limit(
  items: [Entry],
  from: Int,
  size: Int,
  direction: Direction,
  position: Int,
  blocker: Blocker?,
) -> Bool {
  (every to in 0..items.size {
    if is_place(items, from, size, to) and is_beyond(to, position, direction) {
      blocker is some(limit) and rules_out(limit.stop, items, from, size, to)
    }
  })
    and if blocker is some(limit) {
      if direction is :up {
        limit.by < position
          and is_place(items, from, size, limit.by)
          and has_no_place_between(items, from, size, limit.by, position)
      } else {
        limit.by == position + size and limit.by < items.size
      }
    }
}

// The selection went as far as was asked, or else as far as it can.
pub spec fn is_true_journey(
  journey: Journey,
  items: [Entry],
  from: Int,
  size: Int,
  direction: Direction,
  distance: Distance,
) -> Bool {
  can_go(items, from, size, direction, journey.position)
    and if distance is :one_step and journey.position != from {
      journey.blocker is none and has_no_place_between(items, from, size, from, journey.position)
    } else {
      is_limit(items, from, size, direction, journey.position, journey.blocker)
    }
}

// Every place within the reach is safe, and every place outside it isn't, for the reason given.
pub spec fn is_true_reach(reach: Reach, items: [Entry], from: Int, size: Int) -> Bool {
  opaque
  can_go(items, from, size, :up, reach.top)
    and can_go(items, from, size, :down, reach.end - size)
    and (every to in reach.top..=reach.end - size { is_safe_move(items, from, size, to) })
    and is_limit(items, from, size, :up, reach.top, reach.above)
    and is_limit(items, from, size, :down, reach.end - size, reach.below)
}

// A move to `to` goes to the end of the reach that was shown, or else one place toward it.
pub spec fn keeps_to(
  reach: Reach,
  items: [Entry],
  from: Int,
  direction: Direction,
  distance: Distance,
  to: Int,
) -> Bool {
  opaque
  size = size_at(items, from)
  furthest = if direction is :up { reach.top } else { reach.end - size }
  match distance {
    :all_the_way => to == furthest
    :one_step => min(from, furthest) <= to <= max(from, furthest)
      and (to != from or from == furthest)
      and is_place(items, from, size, to)
      and has_no_place_between(items, from, size, from, to)
  }
}

pub fn go(
  edit items: List<Entry>,
  from: Size,
  direction: Direction,
  distance: Distance,
) -> Journey {
  require from < items.size
  claim looks_same(old items, items)

  spec size = size_at(old items, from)
  claim identical(items, moved(old items, from, size, result.position))
  claim is_true_journey(result, old items, from, size, direction, distance)

  if items[from].is_heading() {
    move_section(edit items, section_at(items, from), direction, distance)
  } else {
    move_item(edit items, from, direction, distance)
  }
}

fn move_item(
  edit items: List<Entry>,
  from: Size,
  direction: Direction,
  distance: Distance,
) -> Journey {
  require from < items.size and not items[from].is_heading()
  claim looks_same(old items, items)
  claim identical(items, moved(old items, from, 1, result.position))
  claim is_true_journey(result, old items, from, 1, direction, distance)

  to = match (direction, distance) {
    (:up, :one_step) => max(from - 1, 0)
    (:up, :all_the_way) => 0
    (:down, :one_step) => min(from + 1, items.size - 1)
    (:down, :all_the_way) => items.size - 1
  }

  trip = moves.travel(edit items, from, to)
  stop = trip.stop else return Journey { position: trip.reached, blocker: none }
  by = if direction is :up { trip.reached - 1 } else { trip.reached + 1 }
  proof barred_beyond(stop, old items, from, 1, direction, trip.reached, by)
  Journey { position: trip.reached, blocker: Blocker { by, stop } }
}

// A section doesn't go above the items that have no heading, since it would take them in.
fn move_section(
  edit items: List<Entry>,
  section: Section,
  direction: Direction,
  distance: Distance,
) -> Journey {
  proved require is_section(items, section.start, section.end)
  claim looks_same(old items, items)

  spec from = section.start
  spec size = section.end - section.start
  claim identical(items, moved(old items, from, size, result.position))
  claim is_true_journey(result, old items, from, size, direction, distance)

  won = standings.properties_won(items)
  var own = section
  loop {
    invariant own.end == own.start + size and (distance is :all_the_way or own.start == from)
    invariant identical(items, moved(old items, from, size, own.start))
    invariant looks_same(old items, items) and can_go(old items, from, size, direction, own.start)

    other = neighbor(items, own, direction) else break
    (upper, lower) = if direction is :up { (other, own) } else { (own, other) }
    start = if direction is :up { other.start } else { own.start + other.end - other.start }
    proof next_place(old items, from, size, direction, own.start, other.start, other.end, start)
    proof moves.moves_add_up(old items, from, size, own.start, start)
    rising = if direction is :up { section } else { other }  // where it was at first
    proof still_only_wins(
      old items,
      won,
      from,
      size,
      own.start,
      rising.start,
      rising.end,
      lower.start,
    )
    if sections.trade(edit items, upper, lower, won[rising.start..rising.end]) is some(stop) {
      proof barred_beyond(stop, old items, from, size, direction, own.start, start)
      return Journey { position: own.start, blocker: Blocker { by: other.start, stop } }
    }

    proof moves.safe_overall(old items, from, size, own.start, start)
    own = Section { start, end: start + own.end - own.start }
    if distance is :one_step { break }
  }

  Journey { position: own.start, blocker: none }
}

fn section_at(items: [Entry], heading: Size) -> Section {
  sections.around(items, heading) else panic("a heading starts a section")
}

fn neighbor(items: [Entry], section: Section, direction: Direction) -> Section? {
  beside = if direction is :up { section.start - 1 } else { section.end }
  if 0 <= beside < items.size { sections.around(items, beside) } else { none }
}

// How many items move with the one at `at`, counting itself.
pub fn selection_size(items: [Entry], at: Size) -> Size {
  claim result == size_at(items, at)

  if items[at].is_heading() { section_at(items, at).end - at } else { 1 }
}

// Tries both ways on copies, so what's shown is just what `go` would do.
pub fn measure(items: [Entry], from: Size) -> Reach {
  claim is_true_reach(result, items, from, size_at(items, from))

  var raised = copy items, lowered = copy items
  up = go(edit raised, from, :up, :all_the_way)
  down = go(edit lowered, from, :down, :all_the_way)
  size = selection_size(items, from)
  prove every to in up.position..=down.position { is_safe_move(items, from, size, to) } by {
    moves.safe_on_the_way(
      items,
      from,
      size,
      to,
      if to < from { up.position } else { down.position },
    )
  }

  Reach { top: up.position, end: down.position + size, above: up.blocker, below: down.blocker }
}

// Returns what keeps a single item out of a section, or none if it can get in.
pub fn Reach.blocker_before(self, section: Section) -> Blocker? {
  if section.end < @top { @above } else if section.start >= @end { @below } else { none }
}

// `sections.gather` gets an item in exactly if its move to `nearest` is safe, so this makes the
// list of sections agree with it.
pub proof fn sections_are_marked_truly(reach: Reach, items: [Entry], from: Int, section: Section) {
  require is_true_reach(reach, items, from, 1)
    and not items[from].is_heading()
    and section.end <= items.size

  spec nearest = from.clamp(section.start, section.end)
  claim match reach.blocker_before(section) {
    none => is_safe_move(items, from, 1, nearest)
    some(blocker) => rules_out(blocker.stop, items, from, 1, nearest)
  }
}
