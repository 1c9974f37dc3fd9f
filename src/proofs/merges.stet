part of merges

proof fn replacement_looks_same(items: [Entry], at: Int, merged: Entry) {
  require 0 <= at < items.size - 1
  require every scene: Scene, property: Text {
    bids_as(merged, items[at], items[at + 1], scene, property)
  }

  claim looks_same(items, items[..at] + [merged] + items[at + 2..])

  spec after = items[..at] + [merged] + items[at + 2..]
  prove every scene: Scene, property: Text {
    winner(items, scene, property) == winner(after, scene, property)
  } by {
    cascade.around_pair(items, at, scene, property)
    cascade.split_winner(after, at + 1, scene, property)
  }
}

proof fn replacement_keeps_headings(items: [Entry], at: Int, merged: Entry) {
  require 0 <= at < items.size - 1
  require not merged.is_heading() and not items[at].is_heading() and not items[at + 1].is_heading()
  claim identical(headings(items[..at] + [merged] + items[at + 2..]), headings(items))
}
