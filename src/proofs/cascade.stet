part of cascade

// A sheet's winner is the stronger of its two halves' winners.
pub proof fn split_winner(items: [Entry], at: Int, element: Int, property: Str) {
  require 0 <= at <= items.size
  claim winner(items, element, property)
    == stronger(winner(items[..at], element, property), winner(items[at..], element, property))

  if at < items.size { split_winner(items[..items.size - 1], at, element, property) }
}

pub proof fn around_pair(items: [Entry], at: Int, element: Int, property: Str) {
  require 0 <= at < items.size - 1
  claim winner(items, element, property) == stronger(
    stronger(
      stronger(winner(items[..at], element, property), bid(items[at], element, property)),
      bid(items[at + 1], element, property),
    ),
    winner(items[at + 2..], element, property),
  )
}
