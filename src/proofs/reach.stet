part of reach

// What rules out the next place rules out all those beyond it.
proof fn barred_beyond(
  stop: Stop,
  items: [Entry],
  from: Int,
  size: Int,
  direction: Direction,
  position: Int,
  next: Int,
) {
  require is_place(items, from, size, next) and is_beyond(next, position, direction)
  require not is_beyond(from, position, direction) and from + size <= items.size
  require has_no_place_between(items, from, size, position, next)
  require rules_out(stop, items, from, size, next)
  claim every to: Int {
    if is_place(items, from, size, to) and is_beyond(to, position, direction) {
      rules_out(stop, items, from, size, to)
    }
  } by {
    if is_place(items, from, size, to) and is_beyond(to, position, direction) {
      moves.ruled_out_beyond(stop, items, from, size, next, to)
    }
  }
}

// The section has gone to `position`, where its neighbor is from `start` to `end`.
proof fn next_place(
  items: [Entry],
  from: Int,
  size: Int,
  direction: Direction,
  position: Int,
  start: Int,
  end: Int,
  next: Int,
) {
  require is_section(items, from, from + size) and is_place(items, from, size, position)
  require not is_beyond(from, position, direction)
  require is_section(moved(items, from, size, position), start, end)
  require if direction is :up {
    start < position <= end and next == start
  } else {
    start <= position + size < end and next == position + end - start
  }

  claim if direction is :up { end == position } else { start == position + size }
  claim is_place(items, from, size, next)
    and has_no_place_between(items, from, size, position, next)
}

pub proof fn journey_keeps_to_reach(
  reach: Reach,
  journey: Journey,
  items: [Entry],
  from: Int,
  direction: Direction,
  distance: Distance,
) {
  require is_true_reach(reach, items, from, size_at(items, from))
  require is_true_journey(journey, items, from, size_at(items, from), direction, distance)
  claim keeps_to(reach, items, from, direction, distance, journey.position)
  claim if journey.position == from {
    identical(moved(items, from, size_at(items, from), from), items)
  }
}

pub proof fn safe_is_within_reach(reach: Reach, items: [Entry], from: Int, to: Int) {
  require is_true_reach(reach, items, from, 1) and not items[from].is_heading()
  require 0 <= to < items.size
  claim is_safe_move(items, from, 1, to) == (reach.top <= to < reach.end)
}

// The items from `start` to `end` are the section that has gone up to `position`, or else are below
// it, and they now begin at `now`.
proof fn still_only_wins(
  items: [Entry],
  won: [List<Text>],
  from: Int,
  size: Int,
  position: Int,
  start: Int,
  end: Int,
  now: Int,
) {
  require won.size == items.size and every at in 0..won.size { only_wins(items, at, won[at]) }
  require size > 0 and 0 <= min(from, position) and start <= end <= items.size
  require (position <= from and start == from and end == from + size and now == position)
    or (from <= position and position + size <= start and now == start)

  claim every at in 0..end - start {
    only_wins(moved(items, from, size, position), now + at, won[start..end][at])
  }
}
