part of sorting

proof fn reordering_is_harmless(items: [Entry], at: Int, sorted: Entry) {
  require 0 <= at < items.size and is_reordering(items[at], sorted)

  spec after = items[..at] + [sorted] + items[at + 1..]
  claim looks_same(items, after) and same_contents(items, after)

  contents.rewriting_keeps(items, at, sorted)
  prove every scene: Scene, property: Text {
    winner(items, scene, property) == winner(after, scene, property)
  }
}
