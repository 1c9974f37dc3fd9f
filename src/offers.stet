// Finds the rules that are alike, and whether merging them is safe.
import ./merges { Pair }
import ./moves { Stop }
import ./sheets { Entry }

// `stop` is none if the merge is safe.
pub data Offer { pair: Pair, stop: Stop? }

// Pairs each rule with the nearest like it above. Two that are further apart can only meet if one
// of them can reach a rule of the same kind in between, so other pairs would add nothing.
fn find_pairs(items: [Entry]) -> List<Pair> {
  var pairs = List<Pair>()
  var by_selectors = Map<List<Text>, Size>(), by_declarations = Map<List<Text>, Size>()
  for second, item in items {
    :rule(rule) = item.kind else continue
    (selectors, declarations) = (rule.selectors_key(), rule.declarations_key())
    if by_selectors.get(selectors) is some(first) {
      pairs.push(Pair { first, second, likeness: :same_selectors })
    }

    if by_declarations.get(declarations) is some(first) and by_selectors.get(selectors) != first {
      pairs.push(Pair { first, second, likeness: :same_declarations })
    }

    by_selectors[selectors] = second
    by_declarations[declarations] = second
  }

  pairs
}

// Returns the safe merges and then the others, each in the sheet's order.
pub fn find(items: [Entry]) -> List<Offer> {
  find_pairs(items)
    .map(pair => Offer { pair, stop: merges.check(items, pair) })
    .sorted_by(offer => (offer.stop is not none, offer.pair.first))
}
