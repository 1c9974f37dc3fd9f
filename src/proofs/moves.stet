part of moves

// A sheet's winner is the stronger of its two halves' winners.
proof fn split_winner(items: [Entry], at: Int, element: Int, property: Str) {
  require 0 <= at <= items.size
  claim winner(items, element, property)
    == stronger(winner(items[..at], element, property), winner(items[at..], element, property))

  if at < items.size {
    split_winner(items[..items.size - 1], at, element, property)
    prove identical(items[at..][..items.size - at - 1], items[..items.size - 1][at..])
  }
}

proof fn around_pair(items: [Entry], at: Int, element: Int, property: Str) {
  require 0 <= at < items.size - 1
  claim winner(items, element, property) == stronger(
    stronger(
      stronger(winner(items[..at], element, property), bid(items[at], element, property)),
      bid(items[at + 1], element, property),
    ),
    winner(items[at + 2..], element, property),
  )

  split_winner(items, at + 2, element, property)
  prove winner(items[..at + 1], element, property)
    == stronger(winner(items[..at], element, property), bid(items[at], element, property))
}

proof fn swap_effect(items: [Entry], at: Int, element: Int, property: Str) {
  require 0 <= at < items.size - 1
  claim if order_decides(items, at, element, property) {
    winner(items, element, property) == bid(items[at + 1], element, property)
      and winner(swapped(items, at), element, property) == bid(items[at], element, property)
  } else {
    winner(items, element, property) == winner(swapped(items, at), element, property)
  }

  around_pair(items, at, element, property)
  around_pair(swapped(items, at), at, element, property)
  prove identical(swapped(items, at)[..at], items[..at])
  prove identical(swapped(items, at)[at + 2..], items[at + 2..])
}
