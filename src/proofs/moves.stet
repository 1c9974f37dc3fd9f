part of moves

proof fn swap_effect(items: [Entry], at: Int, element: Int, property: Str) {
  require 0 <= at < items.size - 1
  claim if order_decides(items, at, element, property) {
    winner(items, element, property) == bid(items[at + 1], element, property)
      and winner(swapped(items, at), element, property) == bid(items[at], element, property)
  } else {
    winner(items, element, property) == winner(swapped(items, at), element, property)
  }

  cascade.around_pair(items, at, element, property)
  cascade.around_pair(swapped(items, at), at, element, property)
}
