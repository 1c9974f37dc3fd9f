// Which rule wins a property on a sample element.
part proofs/cascade

import ./selectors { Specificity }
import ./sheets { Entry }

// Whether a declaration is important, and then its selector's specificity.
pub type Rank = (Bool, Specificity)

// What one rule offers for one property of one element.
pub data Bid { rank: Rank, value: Text }

pub fn bid(item: Entry, element: Int, property: Str) -> Bid? {
  :rule(rule) = item.kind else return none
  specificity = try rule.matches.get(element)
  setting = try rule.settings.get(property)
  Bid { rank: (setting.is_important, specificity), value: setting.value }
}

// The higher rank wins, and order settles a tie.
pub fn stronger(earlier: Bid?, later: Bid?) -> Bid? {
  first = earlier else return later
  second = later else return earlier
  if first.rank > second.rank { earlier } else { later }
}

pub spec fn winner(items: [Entry], element: Int, property: Str) -> Bid? {
  last = items.last() else return none
  stronger(winner(items[..items.size - 1], element, property), bid(last, element, property))
}

// Every sample element has the same winning values under both.
pub spec fn looks_same(before: [Entry], after: [Entry]) -> Bool {
  every element: Int, property: Text {
    winner(before, element, property) == winner(after, element, property)
  }
}

// The rule at `at` makes a bid that no rule outranks, and that no later rule ties.
pub spec fn wins(items: [Entry], at: Int, element: Int, property: Str) -> Bool {
  0 <= at < items.size
    and bid(items[at], element, property) is some(own)
    and every other in 0..items.size {
      if bid(items[other], element, property) is some(rival) {
        rival.rank < own.rank or (rival.rank == own.rank and other <= at)
      }
    }
}

// Returns the position of the rule that wins.
pub fn find_winner(items: [Entry], element: Int, property: Str) -> Size? {
  claim match result {
    some(at) => wins(items, at, element, property)
    none => every item in items { bid(item, element, property) is none }
  }

  claim if result is some(at) {
    bid(items[at], element, property) == winner(items, element, property)
  }

  var best: Size? = none
  for at, item in items {
    invariant match best {
      some(leader) => wins(items[..at], leader, element, property)
        and bid(items[leader], element, property) == winner(items[..at], element, property)
      none => winner(items[..at], element, property) is none
        and every other in 0..at { bid(items[other], element, property) is none }
    }

    offer = bid(item, element, property) else continue
    if best is some(leader)
        and bid(items[leader], element, property) is some(held)
        and held.rank > offer.rank {
      continue
    }

    best = at
  }

  best
}
