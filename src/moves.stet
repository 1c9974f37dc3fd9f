// Moves an item one place at a time, for as long as no sample element changes.
//
// Every claim about a move, here and elsewhere, is made in three terms: `moved` says what it does,
// `is_safe_move` that it's harmless, and `rules_out` why it isn't.
part proofs/moves

import ./cascade { bid, looks_same, only_wins, stronger, winner }
import ./contents { same_contents }
import ./contests { find_contest, order_decides }
import ./paring
import ./scenes { Scene }
import ./sheets { Entry }

// How a sample element would look different.
pub data Change { scene: Scene, property: Text, from: Text, to: Text }

// Why two neighbors can't trade places.
pub type Stop = kept | change(Change)

// `stop` says why the item didn't go all the way.
pub data Trip { reached: Size, stop: Stop? }

pub spec fn really_happens(change: Change, before: [Entry], after: [Entry]) -> Bool {
  winner(before, change.scene, change.property)?.value == change.from
    and winner(after, change.scene, change.property)?.value == change.to
    and change.from != change.to
}

// The items after those from `start` to `middle` have traded places with those from there to `end`.
pub spec fn traded(items: [Entry], start: Int, middle: Int, end: Int) -> [Entry] {
  if not 0 <= start <= middle <= end <= items.size { return items }
  items[..start] + items[middle..end] + items[start..middle] + items[end..]
}

// The items after `size` of them, starting at `from`, have moved together to start at `to`.
pub spec fn moved(items: [Entry], from: Int, size: Int, to: Int) -> [Entry] {
  if to <= from {
    traded(items, to, from, from + size)
  } else {
    traded(items, from, from + size, to + size)
  }
}

// Every rule that moves or is passed is one that's understood.
pub spec fn passes_no_kept(items: [Entry], from: Int, size: Int, to: Int) -> Bool {
  every at in 0..items.size {
    if min(from, to) <= at < max(from, to) + size { not items[at].is_kept() }
  }
}

pub spec fn is_safe_move(items: [Entry], from: Int, size: Int, to: Int) -> Bool {
  to == from
    or (passes_no_kept(items, from, size, to) and looks_same(items, moved(items, from, size, to)))
}

// The move isn't safe, for just the reason that's given.
pub spec fn rules_out(stop: Stop, items: [Entry], from: Int, size: Int, to: Int) -> Bool {
  to != from and match stop {
    :kept => not passes_no_kept(items, from, size, to)
    :change(change) => really_happens(change, items, moved(items, from, size, to))
  }
}

// Moves the item at `from` as far toward `to` as is safe.
pub fn travel(edit items: List<Entry>, from: Size, to: Size) -> Trip {
  require from < items.size and to < items.size

  // The item has moved toward `to`, nothing else has, and the move was safe.
  claim identical(items, moved(old items, from, 1, result.reached))
  claim min(from, to) <= result.reached <= max(from, to)
  claim is_safe_move(old items, from, 1, result.reached)

  // It only stops short if one place further really isn't safe.
  claim match result.stop {
    none => result.reached == to
    some(stop) => result.reached != to
      and rules_out(stop, old items, from, 1, result.reached + if to < from { -1 } else { 1 })
  }

  // This follows from the move's being safe. It's here for the proof of `merges.bring_together`.
  claim same_contents(old items, items) by {
    contents.safe_move_keeps(old items, from, 1, result.reached)
  }

  var at = from
  while at != to {
    // A long move is safe because each of its steps is.
    invariant identical(items, moved(old items, from, 1, at))
      and is_safe_move(old items, from, 1, at)

    next = if to < at { at - 1 } else { at + 1 }
    proof moves_add_up(old items, from, 1, at, next)
    if try_swap(edit items, min(at, next)) is some(stop) { return Trip { reached: at, stop } }
    proof safe_overall(old items, from, 1, at, next)
    at = next
  }

  Trip { reached: at, stop: none }
}

// A shortcut for `travel`, for an item that only ever wins the properties in `won`. If the items in
// its way are understood and set none of those, this moves it up to `to` and returns true.
pub fn lift(edit items: List<Entry>, from: Size, to: Size, won: [Text]) -> Bool {
  require to <= from < items.size
  proved require only_wins(items, from, won)
  claim if result {
    identical(items, moved(old items, from, 1, to)) and is_safe_move(old items, from, 1, to)
  } else {
    identical(items, old items)
  }

  if items[from].is_kept() or items[to..from].any(item => may_set_any(item, won)) { return false }
  proof lift_looks_same(items, from, to, won)
  item = items.remove(from)
  items.insert(to, item)
  true
}

fn may_set_any(item: Entry, properties: [Text]) -> Bool {
  item.is_kept() or (item.kind is :rule(rule) and properties.any(each => rule.settings.has(each)))
}

// Has the item at `at` trade places with the next, or else says why it can't.
fn try_swap(edit items: List<Entry>, at: Size) -> Stop? {
  require at < items.size - 1
  claim match result {
    some(stop) => identical(items, old items) and rules_out(stop, items, at, 1, at + 1)
    none =>
      identical(items, moved(old items, at, 1, at + 1)) and is_safe_move(old items, at, 1, at + 1)
  }

  if items[at].is_kept() or items[at + 1].is_kept() { return :kept }
  if change_by_swap(items, at) is some(change) {
    return paring.simplest(:change(change), items, at, at + 1, at + 2)
  }

  items.swap(at, at + 1)
  none
}

fn change_by_swap(items: [Entry], at: Size) -> Change? {
  require at < items.size - 1
  claim match result {
    some(change) => really_happens(change, items, moved(items, at, 1, at + 1))
    none => looks_same(items, moved(items, at, 1, at + 1))
  }

  if find_contest(items, at) is some(change) { return change }

  prove every scene: Scene, property: Text {
    winner(items, scene, property) == winner(moved(items, at, 1, at + 1), scene, property)
  } by {
    swap_effect(items, at, scene, property)
  }

  none
}
