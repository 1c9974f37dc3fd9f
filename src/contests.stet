// Finds a winning value that depends on the order of two neighboring rules.
part proofs/contests

import ./cascade { Rank, bid, winner }
import ./coverage
import ./moves { Change }
import ./scenes { Scene }
import ./selectors { Match, any_covers }
import ./sheets { Entry }

// Order only matters where two rules tie, disagree and are beaten by no other.
pub spec fn order_decides(items: [Entry], at: Int, scene: Scene, property: Str) -> Bool {
  0 <= at < items.size - 1
    and bid(items[at], scene, property) is some(upper)
    and bid(items[at + 1], scene, property) is some(lower)
    and upper.rank == lower.rank
    and upper.value != lower.value
    and not is_beaten(items, at, scene, property, upper.rank)
}

// Some rule's bid is above this rank, or ties it and comes after the rule at `at` and the next.
spec fn is_beaten(items: [Entry], at: Int, scene: Scene, property: Str, rank: Rank) -> Bool {
  any rival in 0..items.size {
    bid(items[rival], scene, property) is some(offer) and beats(offer.rank, rank, rival > at + 1)
  }
}

pub fn find_contest(items: [Entry], at: Size) -> Change? {
  require at < items.size - 1
  claim match result {
    some(change) => order_decides(items, at, change.scene, change.property)
      and bid(items[at], change.scene, change.property)?.value == change.to
      and bid(items[at + 1], change.scene, change.property)?.value == change.from
    none => every scene: Scene, property: Text { not order_decides(items, at, scene, property) }
  }

  :rule(upper) = items[at].kind else return none
  :rule(lower) = items[at + 1].kind else return none
  ties = selectors.ties(upper.matches, lower.matches)
  if ties.is_empty() { return none }
  for property, setting in upper.settings {
    rival = lower.settings.get(property) else continue
    if rival.is_important != setting.is_important or rival.value == setting.value { continue }
    exposed = unbeaten_scenes(items, at, property, setting.is_important, ties)
    scene = exposed.min_by(each => naming_order(each, upper.matches)) else continue
    return Change { scene, property, from: rival.value, to: setting.value }
  }

  none
}

// The change that's named has the fewest states, and is on the first sample that the upper rule's
// selectors come to.
fn naming_order(scene: Scene, upper: [Match]) -> (Int, Int, Int) {
  selector = upper.find_where(each => each.covers(scene)) else panic("both rules match a tie")
  (scene.situation.states().size, selector, scene.element)
}

// Returns a scene for each tie that isn't always beaten.
fn unbeaten_scenes(
  items: [Entry],
  at: Size,
  property: Str,
  is_important: Bool,
  ties: [Match],
) -> List<Scene> {
  require at < items.size - 1
  claim every scene in result {
    any tie in ties {
      tie.covers(scene)
        and not is_beaten(items, at, scene, property, (is_important, tie.specificity))
    }
  }

  claim if result.is_empty() {
    every tie in ties {
      every scene: Scene {
        not tie.covers(scene)
          or is_beaten(items, at, scene, property, (is_important, tie.specificity))
      }
    }
  }

  // What beats one tie often beats the next, so the rivals are kept while the rank is the same.
  var found = List<Scene>(), rivals = List<Match>()
  for index, tie in ties {
    if index > 0 and ties[index - 1].specificity != tie.specificity { rivals.clear() }
    rank = (is_important, tie.specificity)
    if find_unbeaten(items, at, property, rank, tie, edit rivals) is some(scene) {
      found.push(scene)
    }
  }

  found
}

spec fn all_beat(rivals: [Match], items: [Entry], at: Int, property: Str, rank: Rank) -> Bool {
  every scene: Scene {
    not any_covers(rivals, scene) or is_beaten(items, at, scene, property, rank)
  }
}

// Tries a scene that the known rivals leave open. Either nothing beats the rank there, or that
// turns up another rival.
fn find_unbeaten(
  items: [Entry],
  at: Size,
  property: Str,
  rank: Rank,
  tie: Match,
  edit rivals: List<Match>,
) -> Scene? {
  require at < items.size - 1
  proved require all_beat(rivals, items, at, property, rank)
  claim all_beat(rivals, items, at, property, rank)
  claim match result {
    some(scene) => tie.covers(scene) and not is_beaten(items, at, scene, property, rank)
    none => every scene: Scene {
      not tie.covers(scene) or is_beaten(items, at, scene, property, rank)
    }
  }

  loop {
    scene = try coverage.find_uncovered(tie, rivals)
    rival = find_rival(items, at, scene, property, rank) else return scene
    rivals.append(stronger_matches(items[rival], property, rank, wins_ties: rival > at + 1))
  }
}

// The two rules count too, since either may have a more specific selector that matches.
fn find_rival(items: [Entry], at: Size, scene: Scene, property: Str, rank: Rank) -> Size? {
  require at < items.size - 1
  claim result is not none or not is_beaten(items, at, scene, property, rank)

  for rival in at + 2..items.size {
    if bid(items[rival], scene, property) is some(offer) and offer.rank >= rank { return rival }
  }

  items[..at + 2].find_where(
    item => bid(item, scene, property) is some(offer) and offer.rank > rank
  )
}

fn stronger_matches(item: Entry, property: Str, rank: Rank, wins_ties: Bool) -> List<Match> {
  claim every scene: Scene {
    if any_covers(result, scene) {
      bid(item, scene, property) is some(offer) and beats(offer.rank, rank, wins_ties)
    }
  }

  :rule(rule) = item.kind else return []
  setting = rule.settings.get(property) else return []
  rule.matches.filter(each => beats((setting.is_important, each.specificity), rank, wins_ties))
}

// `wins_ties` is set if the offer comes from a later rule than the rank does.
fn beats(offer: Rank, rank: Rank, wins_ties: Bool) -> Bool {
  offer > rank or (wins_ties and offer == rank)
}
