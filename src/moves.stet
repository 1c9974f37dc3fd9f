// Moves an item one place at a time, for as long as no sample element changes.
part proofs/moves

import ./cascade { bid, looks_same, only_wins, stronger, winner }
import ./contents { same_contents }
import ./contests { find_contest, order_decides }
import ./reasons
import ./scenes { Scene }
import ./sheets { Entry }

// How a sample element would look different.
pub data Change { scene: Scene, property: Text, from: Text, to: Text }

// Why two neighbors can't trade places.
pub type Stop = kept | change(Change)

// `stop` says why the item didn't go all the way.
pub data Trip { reached: Size, stop: Stop? }

pub fn is_kept(item: Entry) -> Bool { item.kind is :kept(_) }

// The items after the one at `at` has traded places with the next.
spec fn swapped(items: [Entry], at: Int) -> [Entry] {
  if not 0 <= at < items.size - 1 { return items }
  items[..at] + [items[at + 1], items[at]] + items[at + 2..]
}

// `after` is `before` with one item moved, and the rest in their order.
pub spec fn is_move(before: [Entry], after: [Entry], from: Int, to: Int) -> Bool {
  after.size == before.size
    and 0 <= from < before.size
    and 0 <= to < before.size
    and every at in 0..before.size {
      identical(
        after[at],
        before[
          if at == to {
            from
          } else if from <= at < to {
            at + 1
          } else if to < at <= from {
            at - 1
          } else {
            at
          }
        ],
      )
    }
}

pub spec fn really_happens(change: Change, before: [Entry], after: [Entry]) -> Bool {
  winner(before, change.scene, change.property)?.value == change.from
    and winner(after, change.scene, change.property)?.value == change.to
    and change.from != change.to
}

// The item at `at` can't trade places with the next, for the reason given.
spec fn is_true_stop(stop: Stop, items: [Entry], at: Int) -> Bool {
  0 <= at < items.size - 1 and match stop {
    :kept => is_kept(items[at]) or is_kept(items[at + 1])
    :change(change) => really_happens(change, items, swapped(items, at))
  }
}

// The items after those from `start` to `middle` have traded places with those from there to `end`.
pub spec fn traded(items: [Entry], start: Int, middle: Int, end: Int) -> [Entry] {
  if not 0 <= start <= middle <= end <= items.size { return items }
  items[..start] + items[middle..end] + items[start..middle] + items[end..]
}

// The items after `size` of them, starting at `from`, have moved together to start at `to`.
pub spec fn moved(items: [Entry], from: Int, size: Int, to: Int) -> [Entry] {
  if to <= from {
    traded(items, to, from, from + size)
  } else {
    traded(items, from, from + size, to + size)
  }
}

// Every rule that moves or is passed is one that's understood.
pub spec fn passes_no_kept(items: [Entry], from: Int, size: Int, to: Int) -> Bool {
  every at in 0..items.size {
    if min(from, to) <= at < max(from, to) + size { not is_kept(items[at]) }
  }
}

pub spec fn is_safe_move(items: [Entry], from: Int, size: Int, to: Int) -> Bool {
  to == from
    or (passes_no_kept(items, from, size, to) and looks_same(items, moved(items, from, size, to)))
}

// The move isn't safe, for just the reason that's given.
pub spec fn rules_out(stop: Stop, items: [Entry], from: Int, size: Int, to: Int) -> Bool {
  to != from and match stop {
    :kept => not passes_no_kept(items, from, size, to)
    :change(change) => really_happens(change, items, moved(items, from, size, to))
  }
}

// Moves the item at `from` as far toward `to` as is safe.
pub fn travel(edit items: List<Entry>, from: Size, to: Size) -> Trip {
  require from < items.size and to < items.size
  claim looks_same(old items, items)
  claim identical(items, moved(old items, from, 1, result.reached))
  claim is_safe_move(old items, from, 1, result.reached)
  claim is_move(old items, items, from, result.reached)
  claim min(from, to) <= result.reached <= max(from, to)
  claim same_contents(old items, items) by {
    contents.safe_move_keeps(old items, from, 1, result.reached)
  }

  // Nothing passes a rule that isn't understood, and it doesn't move itself.
  claim result.reached == from
    or every at in min(from, result.reached)..=max(from, result.reached) {
      not is_kept((old items)[at])
    }

  // It only stops short if the next step really isn't safe.
  claim match result.stop {
    none => result.reached == to
    some(stop) => result.reached != to
      and is_true_stop(stop, items, if to < from { result.reached - 1 } else { result.reached })
  }

  claim if result.stop is some(stop) {
    rules_out(stop, old items, from, 1, result.reached + if to < from { -1 } else { 1 })
  }

  var at = from
  while at != to {
    // A long move is safe because each of its steps is.
    invariant looks_same(old items, items) and is_move(old items, items, from, at)

    next = if to < at { at - 1 } else { at + 1 }
    proof moves_add_up(old items, from, 1, at, next)
    prove identical(swapped(items, min(at, next)), moved(items, at, 1, next))
    if try_swap(edit items, min(at, next)) is some(stop) { return Trip { reached: at, stop } }
    at = next
  }

  Trip { reached: at, stop: none }
}

// A shortcut for `travel`, for an item that only ever wins the properties in `won`. If the items in
// its way are understood and set none of those, this moves it up to `to` and returns true.
pub fn lift(edit items: List<Entry>, from: Size, to: Size, won: [Text]) -> Bool {
  require to <= from < items.size
  proved require only_wins(items, from, won)
  claim if result {
    identical(items, moved(old items, from, 1, to)) and is_safe_move(old items, from, 1, to)
  } else {
    identical(items, old items)
  }

  if is_kept(items[from]) or items[to..from].any(item => may_set_any(item, won)) { return false }
  proof lift_looks_same(items, from, to, won)
  item = items.remove(from)
  items.insert(to, item)
  true
}

fn may_set_any(item: Entry, properties: [Text]) -> Bool {
  is_kept(item) or (item.kind is :rule(rule) and properties.any(each => rule.settings.has(each)))
}

// Has the item at `at` trade places with the next, or else says why it can't.
fn try_swap(edit items: List<Entry>, at: Size) -> Stop? {
  require at < items.size - 1
  claim looks_same(old items, items)
  claim match result {
    some(stop) => identical(items, old items) and is_true_stop(stop, items, at)
    none => is_move(old items, items, at, at + 1)
      and identical(items, swapped(old items, at))
      and not is_kept(items[at])
      and not is_kept(items[at + 1])
  }

  if is_kept(items[at]) or is_kept(items[at + 1]) { return :kept }
  if change_by_swap(items, at) is some(change) {
    return reasons.simplest(:change(change), items, at, at + 1, at + 2)
  }

  items.swap(at, at + 1)
  none
}

fn change_by_swap(items: [Entry], at: Size) -> Change? {
  require at < items.size - 1
  claim match result {
    some(change) => really_happens(change, items, swapped(items, at))
    none => looks_same(items, swapped(items, at))
  }

  if find_contest(items, at) is some(change) { return change }

  prove every scene: Scene, property: Text {
    winner(items, scene, property) == winner(swapped(items, at), scene, property)
  } by {
    swap_effect(items, at, scene, property)
  }

  none
}
