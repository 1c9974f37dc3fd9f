part of cascade

// A sheet's winner is the stronger of its two halves' winners.
pub proof fn split_winner(items: [Entry], at: Int, scene: Scene, property: Str) {
  require 0 <= at <= items.size
  claim winner(items, scene, property)
    == stronger(winner(items[..at], scene, property), winner(items[at..], scene, property))

  if at < items.size { split_winner(items[..items.size - 1], at, scene, property) }
}

pub proof fn joined_winner(upper: [Entry], lower: [Entry], scene: Scene, property: Str) {
  claim winner(upper + lower, scene, property)
    == stronger(winner(upper, scene, property), winner(lower, scene, property))

  // This is the same split, seen from its halves.
  split_winner(upper + lower, upper.size, scene, property)
}

pub proof fn split_range(
  items: [Entry],
  start: Int,
  middle: Int,
  end: Int,
  scene: Scene,
  property: Str,
) {
  require 0 <= start <= middle <= end <= items.size
  claim winner(items[start..end], scene, property) == stronger(
    winner(items[start..middle], scene, property),
    winner(items[middle..end], scene, property),
  )

  // The range is split as a sheet of its own.
  split_winner(items[start..end], middle - start, scene, property)
}

pub proof fn around_pair(items: [Entry], at: Int, scene: Scene, property: Str) {
  require 0 <= at < items.size - 1
  claim winner(items, scene, property) == stronger(
    stronger(
      stronger(winner(items[..at], scene, property), bid(items[at], scene, property)),
      bid(items[at + 1], scene, property),
    ),
    winner(items[at + 2..], scene, property),
  )
}

pub proof fn winner_wins(items: [Entry], scene: Scene, property: Str) {
  claim match winner(items, scene, property) {
    some(best) => any at in 0..items.size {
      wins(items, at, scene, property) and bid(items[at], scene, property) == best
    }
    none => every item in items { bid(item, scene, property) is none }
  }

  if not items.is_empty() { winner_wins(items[..items.size - 1], scene, property) }
}
