part of merges

proof fn replacement_looks_same(items: [Entry], at: Int, merged: Entry) {
  require 0 <= at < items.size - 1
  require every element: Int, property: Text {
    bids_as(merged, items[at], items[at + 1], element, property)
  }

  claim looks_same(items, items[..at] + [merged] + items[at + 2..])

  spec after = items[..at] + [merged] + items[at + 2..]
  prove every element: Int, property: Text {
    winner(items, element, property) == winner(after, element, property)
  } by {
    cascade.around_pair(items, at, element, property)
    cascade.split_winner(after, at + 1, element, property)
  }
}

proof fn replacement_keeps_headings(items: [Entry], at: Int, merged: Entry) {
  require 0 <= at < items.size - 1
  require not is_heading(merged) and not is_heading(items[at]) and not is_heading(items[at + 1])
  claim identical(headings(items[..at] + [merged] + items[at + 2..]), headings(items))
}
