// Which properties each rule ever wins. Moving up can only cost a rule what it wins, so knowing
// this spares a section from trying each of its rules against each of another's.
import ./cascade { Rank, bid, only_wins, wins }
import ./coverage
import ./scenes { BoxKind, Scene }
import ./selectors { Match, any_covers }
import ./sheets { Entry }
import ./situations { Condition }

// Returns for each item the properties that it wins in some scene.
pub fn properties_won(items: [Entry]) -> List<List<Text>> {
  claim result.size == items.size
  claim every at in 0..items.size { only_wins(items, at, result[at]) }

  var won = List.filled(items.size, List<Text>())
  by_property = setters(items)
  for property, positions in by_property {
    invariant won.size == items.size
    invariant every at in 0..items.size {
      every scene: Scene, done: Text {
        _rest.has(done) or won[at].has(done) or not wins(items, at, scene, done)
      }
    }

    award(edit won, property, winning_positions(items, property, positions))
  }

  won
}

fn award(edit won: List<List<Text>>, property: Str, positions: Set<Size>) {
  claim won.size == (old won).size
  claim every at in 0..won.size {
    every name: Text {
      won[at].has(name) == ((old won)[at].has(name) or (name == property and positions.has(at)))
    }
  }

  for position in positions {
    invariant won.size == (old won).size and every at in 0..won.size {
      every name: Text {
        won[at].has(name)
          == ((old won)[at].has(name)
            or (name == property and positions.has(at) and not _rest.has(at)))
      }
    }

    won[position].push(property)
  }
}

spec fn sets(item: Entry, property: Str) -> Bool {
  item.kind is :rule(rule) and rule.settings.has(property)
}

// The positions of the rules that set each property.
fn setters(items: [Entry]) -> Map<Text, List<Size>> {
  claim every at in 0..items.size {
    every property: Text {
      if sets(items[at], property) {
        result.get(property) is some(positions) and positions.has(at)
      }
    }
  }

  var found = Map<Text, List<Size>>()
  for at, item in items {
    :rule(rule) = item.kind else continue
    for property, _ in rule.settings { found.get_or_insert(property, []).push(at) }
  }

  found
}

// Where and when the rule at `at` bids with this rank.
data Entrant { rank: Rank, at: Size, ground: read Match }

spec fn is_winner(entrant: Entrant, items: [Entry], scene: Scene, property: Str) -> Bool {
  entrant.ground.covers(scene)
    and wins(items, entrant.at, scene, property)
    and bid(items[entrant.at], scene, property)?.rank == entrant.rank
}

spec fn really_bids(entrant: Entrant, items: [Entry], property: Str) -> Bool {
  entrant.at < items.size and every scene: Scene {
    if entrant.ground.covers(scene) {
      bid(items[entrant.at], scene, property) is some(offer) and offer.rank >= entrant.rank
    }
  }
}

fn entrants(items: [Entry], property: Str, positions: [Size]) -> List<Entrant> {
  claim every entrant in result { really_bids(entrant, items, property) }
  claim every at in positions {
    every scene: Scene {
      if wins(items, at, scene, property) {
        any entrant in result {
          entrant.at == at and is_winner(entrant, items, scene, property)
        }
      }
    }
  }

  var found = List<Entrant>()
  for at in positions {
    :rule(rule) = items[at].kind else panic("only a rule sets a property")
    setting = rule.settings.get(property) else panic("the rule sets it")
    for ground in rule.matches {
      found.push(Entrant { rank: (setting.is_important, ground.specificity), at, ground })
    }
  }

  found
}

// Goes from the strongest bid to the weakest. Each wins whatever those before it have left.
fn winning_positions(items: [Entry], property: Str, positions: [Size]) -> Set<Size> {
  claim every at in positions {
    every scene: Scene { result.has(at) or not wins(items, at, scene, property) }
  }

  var found = Set<Size>(), taken = Ground {}
  ranked = entrants(items, property, positions).sorted_by(each => (each.rank, each.at))
  for next, entrant in reverse ranked {
    invariant every scene: Scene {
      if any_covers(taken.matches, scene) {
        any done in next..ranked.size {
          ranked[done].ground.covers(scene) and found.has(ranked[done].at)
        }
      }
    }

    invariant every done in next..ranked.size {
      every scene: Scene {
        found.has(ranked[done].at) or not is_winner(ranked[done], items, scene, property)
      }
    }

    if not found.has(entrant.at) and not taken.has_all(entrant.ground) { found.add(entrant.at) }
    taken.add(entrant.ground)
  }

  found
}

// A set of scenes, as one match for each box and condition. `places` says where that one is.
type Ground { matches: List<Match> = [], places: Map<(BoxKind, Condition), Size> = Map() }
  claim every key, at in @places {
    at < @matches.size and @matches[at].box == key.0 and @matches[at].condition == key.1
  }

fn Ground.has_all(self, own: Match) -> Bool {
  claim if result {
    every scene: Scene { not own.covers(scene) or any_covers(@matches, scene) }
  }

  place = @places.get((own.box, own.condition))
  (place is some(at) and @matches[at].elements.has_all(own.elements))
    or coverage.find_uncovered(own, @matches) is none
}

fn Ground.add(edit self, own: Match) {
  claim every scene: Scene {
    if any_covers(@matches, scene) { own.covers(scene) or any_covers(old @matches, scene) }
  }

  place = @places.get_or_insert((own.box, own.condition), @matches.size)
  if place == @matches.size {
    @matches.push(own)
  } else {
    @matches[place].elements.add_all(own.elements)
  }
}
