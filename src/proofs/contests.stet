part of contests

// A tie is beaten exactly if the winner of the rules above it, or of those below it, beats it.
pub proof fn decided_by_winners(items: [Entry], at: Int, scene: Scene, property: Str) {
  require 0 <= at < items.size - 1
  claim order_decides(items, at, scene, property)
    == (bid(items[at], scene, property) is some(upper)
      and bid(items[at + 1], scene, property) is some(lower)
      and upper.rank == lower.rank
      and upper.value != lower.value
      and not (winner(items[..at], scene, property) is some(earlier) and earlier.rank > upper.rank)
      and not (winner(items[at + 2..], scene, property) is some(later)
        and later.rank >= upper.rank))

  // Each side's winner is its strongest bid.
  cascade.winner_wins(items[..at], scene, property)
  cascade.winner_wins(items[at + 2..], scene, property)
}
