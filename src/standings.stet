// Which properties each rule ever wins. Moving up can only cost a rule what it wins, so knowing
// this spares a section from trying each of its rules against each of another's.
import ./cascade { Rank }
import ./coverage
import ./scenes { BoxKind }
import ./selectors { Match }
import ./sheets { Entry }
import ./situations { Condition }

// Returns for each item the properties that it wins in some scene.
pub fn properties_won(items: [Entry]) -> List<List<Text>> {
  var won = List.filled(items.size, List<Text>())
  for property, positions in setters(items) {
    for at in winners(items, property, positions) { won[at].push(copy property) }
  }

  won
}

// The positions of the rules that set each property.
fn setters(items: [Entry]) -> Map<Text, List<Size>> {
  var found = Map<Text, List<Size>>()
  for at, item in items {
    :rule(rule) = item.kind else continue
    for property, _ in rule.settings { found.get_or_insert(property, []).push(at) }
  }

  found
}

// Where and when the rule at `at` bids with this rank.
data Entrant { rank: Rank, at: Size, ground: read Match }

fn entrants(items: [Entry], property: Str, positions: [Size]) -> List<Entrant> {
  var found = List<Entrant>()
  for at in positions {
    :rule(rule) = items[at].kind else panic("only a rule sets a property")
    setting = rule.settings.get(property) else panic("the rule sets it")
    for ground in rule.matches {
      found.push(Entrant { rank: (setting.is_important, ground.specificity), at, ground })
    }
  }

  found
}

// Goes from the strongest bid to the weakest. Each wins whatever those before it have left.
fn winners(items: [Entry], property: Str, positions: [Size]) -> Set<Size> {
  var found = Set<Size>(), taken = Ground {}
  ranked = entrants(items, property, positions).sorted_by(each => (each.rank, each.at))
  for entrant in reverse ranked {
    if not found.has(entrant.at) and not taken.has_all(entrant.ground) { found.add(entrant.at) }
    taken.add(entrant.ground)
  }

  found
}

// A set of scenes, as one match for each box and condition. `places` says where that one is.
type Ground { matches: List<Match> = [], places: Map<(BoxKind, Condition), Size> = Map() }

fn Ground.has_all(self, own: Match) -> Bool {
  place = @places.get((own.box, own.condition))
  (place is some(at) and @matches[at].elements.has_all(own.elements))
    or coverage.find_uncovered(own, @matches) is none
}

fn Ground.add(edit self, own: Match) {
  place = @places.get_or_insert((own.box, own.condition), @matches.size)
  if place == @matches.size {
    @matches.push(own)
  } else {
    @matches[place].elements.add_all(own.elements)
  }
}
