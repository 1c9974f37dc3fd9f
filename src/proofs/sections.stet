part of sections

proof fn heading_has_no_effect(items: [Entry], at: Int) {
  require 0 <= at < items.size and is_heading(items[at])
  claim looks_same(items, items[..at] + items[at + 1..])

  spec without = items[..at] + items[at + 1..]
  prove every element: Int, property: Text {
    winner(items, element, property) == winner(without, element, property)
  } by {
    cascade.split_winner(items, at + 1, element, property)
    cascade.split_winner(without, at, element, property)
  }
}
