// Which rule wins a property on a sample element.
part proofs/cascade

import ./scenes { Scene }
import ./selectors { Specificity }
import ./sheets { Entry }

// Whether a declaration is important, and then its selector's specificity.
pub type Rank = (Bool, Specificity)

// What one rule offers for one property in one scene.
pub data Bid { rank: Rank, value: Text }

pub fn bid(item: Entry, scene: Scene, property: Str) -> Bid? {
  :rule(rule) = item.kind else return none
  specificity = try selectors.specificity_in(rule.matches, scene)
  setting = try rule.settings.get(property)
  Bid { rank: (setting.is_important, specificity), value: setting.value }
}

// The higher rank wins, and order settles a tie.
pub fn stronger(earlier: Bid?, later: Bid?) -> Bid? {
  first = earlier else return later
  second = later else return earlier
  if first.rank > second.rank { earlier } else { later }
}

pub spec fn winner(items: [Entry], scene: Scene, property: Str) -> Bid? {
  last = items.last() else return none
  stronger(winner(items[..items.size - 1], scene, property), bid(last, scene, property))
}

// Every box of every sample has the same winning values under both.
pub spec fn looks_same(before: [Entry], after: [Entry]) -> Bool {
  every scene: Scene, property: Text {
    winner(before, scene, property) == winner(after, scene, property)
  }
}

// The rule at `at` makes a bid that no rule outranks, and that no later rule ties.
pub spec fn wins(items: [Entry], at: Int, scene: Scene, property: Str) -> Bool {
  0 <= at < items.size
    and bid(items[at], scene, property) is some(own)
    and every other in 0..items.size {
      if bid(items[other], scene, property) is some(rival) {
        rival.rank < own.rank or (rival.rank == own.rank and other <= at)
      }
    }
}

// The item at `at` never wins any other property than these.
pub spec fn only_wins(items: [Entry], at: Int, properties: [Text]) -> Bool {
  every scene: Scene, property: Text {
    properties.has(property) or not wins(items, at, scene, property)
  }
}

// Returns the position of the rule that wins.
pub fn find_winner(items: [Entry], scene: Scene, property: Str) -> Size? {
  claim match result {
    some(at) => wins(items, at, scene, property)
    none => every item in items { bid(item, scene, property) is none }
  }

  claim if result is some(at) {
    bid(items[at], scene, property) == winner(items, scene, property)
  }

  var best: Size? = none
  for at, item in items {
    invariant match best {
      some(leader) => wins(items[..at], leader, scene, property)
        and bid(items[leader], scene, property) == winner(items[..at], scene, property)
      none => winner(items[..at], scene, property) is none
        and every other in 0..at { bid(items[other], scene, property) is none }
    }

    offer = bid(item, scene, property) else continue
    if best is some(leader)
        and bid(items[leader], scene, property) is some(held)
        and held.rank > offer.rank {
      continue
    }

    best = at
  }

  best
}
