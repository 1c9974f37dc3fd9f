part of cascade

// A sheet's winner is the stronger of its two halves' winners.
pub proof fn split_winner(items: [Entry], at: Int, element: Int, property: Str) {
  require 0 <= at <= items.size
  claim winner(items, element, property)
    == stronger(winner(items[..at], element, property), winner(items[at..], element, property))

  if at < items.size { split_winner(items[..items.size - 1], at, element, property) }
}

pub proof fn joined_winner(upper: [Entry], lower: [Entry], element: Int, property: Str) {
  claim winner(upper + lower, element, property)
    == stronger(winner(upper, element, property), winner(lower, element, property))

  // This is the same split, seen from its halves.
  split_winner(upper + lower, upper.size, element, property)
}

pub proof fn split_range(
  items: [Entry],
  start: Int,
  middle: Int,
  end: Int,
  element: Int,
  property: Str,
) {
  require 0 <= start <= middle <= end <= items.size
  claim winner(items[start..end], element, property) == stronger(
    winner(items[start..middle], element, property),
    winner(items[middle..end], element, property),
  )

  // The range is split as a sheet of its own.
  split_winner(items[start..end], middle - start, element, property)
}

pub proof fn around_pair(items: [Entry], at: Int, element: Int, property: Str) {
  require 0 <= at < items.size - 1
  claim winner(items, element, property) == stronger(
    stronger(
      stronger(winner(items[..at], element, property), bid(items[at], element, property)),
      bid(items[at + 1], element, property),
    ),
    winner(items[at + 2..], element, property),
  )
}
