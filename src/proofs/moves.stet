part of moves

proof fn swap_effect(items: [Entry], at: Int, scene: Scene, property: Str) {
  require 0 <= at < items.size - 1
  claim if order_decides(items, at, scene, property) {
    winner(items, scene, property) == bid(items[at + 1], scene, property)
      and winner(moved(items, at, 1, at + 1), scene, property) == bid(items[at], scene, property)
  } else {
    winner(items, scene, property) == winner(moved(items, at, 1, at + 1), scene, property)
  }

  contests.decided_by_winners(items, at, scene, property)
  cascade.around_pair(items, at, scene, property)
  cascade.around_pair(moved(items, at, 1, at + 1), at, scene, property)
}

// Two moves of the same items, in the same direction, make one.
pub proof fn moves_add_up(items: [Entry], from: Int, size: Int, via: Int, to: Int) {
  require size >= 0 and 0 <= min(from, to) <= via <= max(from, to) <= items.size - size
  claim identical(moved(moved(items, from, size, via), via, size, to), moved(items, from, size, to))
}

proof fn winner_of_four(
  a: [Entry],
  b: [Entry],
  c: [Entry],
  d: [Entry],
  scene: Scene,
  property: Str,
) {
  claim winner(a + b + c + d, scene, property) == stronger(
    stronger(
      stronger(winner(a, scene, property), winner(b, scene, property)),
      winner(c, scene, property),
    ),
    winner(d, scene, property),
  )

  cascade.joined_winner(a + b, c, scene, property)
}

// If a trade changes a winner, then so does any trade that takes in more items, and in the same
// way.
pub proof fn wider_trade(
  items: [Entry],
  top: Int,
  start: Int,
  middle: Int,
  end: Int,
  bottom: Int,
  scene: Scene,
  property: Str,
) {
  require 0 <= top <= start <= middle <= end <= bottom <= items.size
  claim winner(traded(items, start, middle, end), scene, property) == winner(items, scene, property)
    or winner(traded(items, start, middle, end), scene, property)
      == winner(traded(items, top, middle, bottom), scene, property)

  wider_above(items, top, start, middle, end, scene, property)
  wider_below(items, top, middle, end, bottom, scene, property)
}

proof fn wider_above(
  items: [Entry],
  top: Int,
  start: Int,
  middle: Int,
  end: Int,
  scene: Scene,
  property: Str,
) {
  require 0 <= top <= start <= middle <= end <= items.size
  claim winner(traded(items, start, middle, end), scene, property) == winner(items, scene, property)
    or winner(traded(items, start, middle, end), scene, property)
      == winner(traded(items, top, middle, end), scene, property)

  trade_effect(items, start, middle, end, scene, property)
  trade_effect(items, top, middle, end, scene, property)
  cascade.split_range(items, top, start, middle, scene, property)
}

proof fn wider_below(
  items: [Entry],
  start: Int,
  middle: Int,
  end: Int,
  bottom: Int,
  scene: Scene,
  property: Str,
) {
  require 0 <= start <= middle <= end <= bottom <= items.size
  claim winner(traded(items, start, middle, end), scene, property) == winner(items, scene, property)
    or winner(traded(items, start, middle, end), scene, property)
      == winner(traded(items, start, middle, bottom), scene, property)

  trade_effect(items, start, middle, end, scene, property)
  trade_effect(items, start, middle, bottom, scene, property)
  cascade.split_range(items, end, bottom, items.size, scene, property)
}

pub proof fn trade_effect(
  items: [Entry],
  start: Int,
  middle: Int,
  end: Int,
  scene: Scene,
  property: Str,
) {
  require 0 <= start <= middle <= end <= items.size

  spec above = winner(items[..start], scene, property)
  spec upper = winner(items[start..middle], scene, property)
  spec lower = winner(items[middle..end], scene, property)
  spec below = winner(items[end..], scene, property)
  claim winner(items, scene, property) == stronger(stronger(stronger(above, upper), lower), below)
  claim winner(traded(items, start, middle, end), scene, property)
    == stronger(stronger(stronger(above, lower), upper), below)

  winner_of_four(
    items[..start],
    items[start..middle],
    items[middle..end],
    items[end..],
    scene,
    property,
  )
  winner_of_four(
    items[..start],
    items[middle..end],
    items[start..middle],
    items[end..],
    scene,
    property,
  )
}

// What rules a move out rules out every longer one.
pub proof fn ruled_out_beyond(
  stop: Stop,
  items: [Entry],
  from: Int,
  size: Int,
  near: Int,
  far: Int,
) {
  require size >= 0 and 0 <= min(from, far) <= near <= max(from, far) <= items.size - size
  require rules_out(stop, items, from, size, near)
  claim rules_out(stop, items, from, size, far)

  if stop is :change(change) {
    longer_move(items, from, size, near, far, change.scene, change.property)
  }
}

// If a move is safe, so is every shorter one.
pub proof fn safe_on_the_way(items: [Entry], from: Int, size: Int, near: Int, far: Int) {
  require size >= 0 and 0 <= min(from, far) <= near <= max(from, far) <= items.size - size
  require is_safe_move(items, from, size, far)
  claim is_safe_move(items, from, size, near)

  if near != from {
    prove every scene: Scene, property: Text {
      winner(items, scene, property) == winner(moved(items, from, size, near), scene, property)
    } by {
      longer_move(items, from, size, near, far, scene, property)
    }
  }
}

proof fn longer_move(
  items: [Entry],
  from: Int,
  size: Int,
  near: Int,
  far: Int,
  scene: Scene,
  property: Str,
) {
  require size >= 0 and 0 <= min(from, far) <= near <= max(from, far) <= items.size - size
  require near != from

  spec first = winner(moved(items, from, size, near), scene, property)
  claim first == winner(items, scene, property)
    or first == winner(moved(items, from, size, far), scene, property)

  if far < from {
    wider_above(items, far, near, from, from + size, scene, property)
  } else {
    wider_below(items, from, from + size, near + size, far + size, scene, property)
  }
}

pub proof fn safe_overall(items: [Entry], from: Int, size: Int, via: Int, to: Int) {
  require size >= 0 and 0 <= min(from, to) <= via <= max(from, to) <= items.size - size
  require is_safe_move(items, from, size, via)
  require is_safe_move(moved(items, from, size, via), via, size, to)
  claim is_safe_move(items, from, size, to)

  moves_add_up(items, from, size, via, to)
}

proof fn lift_looks_same(items: [Entry], from: Int, to: Int, won: [Text]) {
  require 0 <= to <= from < items.size and only_wins(items, from, won)
  require every at in to..from { not may_set_any(items[at], won) }
  claim looks_same(items, moved(items, from, 1, to))

  prove every scene: Scene, property: Text {
    winner(items, scene, property) == winner(traded(items, to, from, from + 1), scene, property)
  } by {
    trade_effect(items, to, from, from + 1, scene, property)
    cascade.winner_wins(items[to..from], scene, property)
    cascade.winner_wins(items[from + 1..], scene, property)
  }
}

// An item wins nothing new by going up, or when others trade places above it.
pub proof fn trade_adds_no_wins(
  items: [Entry],
  start: Int,
  middle: Int,
  end: Int,
  at: Int,
  won: [Text],
) {
  require 0 <= start <= middle <= end <= items.size and middle <= at < items.size
  require only_wins(items, at, won)
  claim only_wins(
    traded(items, start, middle, end),
    if at < end { at - middle + start } else { at },
    won,
  )
}
