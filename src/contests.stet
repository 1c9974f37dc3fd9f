// Finds a winning value that depends on the order of two neighboring rules.
import ./cascade { Rank, bid, winner }
import ./moves { Change }
import ./scenes { Scene }
import ./selectors { Match }
import ./sheets { Entry }
import ./situations { Condition, State }

// Order only matters where two rules tie, disagree and are beaten by no other.
pub spec fn order_decides(items: [Entry], at: Int, scene: Scene, property: Str) -> Bool {
  0 <= at < items.size - 1
    and bid(items[at], scene, property) is some(upper)
    and bid(items[at + 1], scene, property) is some(lower)
    and upper.rank == lower.rank
    and upper.value != lower.value
    and not (winner(items[..at], scene, property) is some(earlier) and earlier.rank > upper.rank)
    and not (winner(items[at + 2..], scene, property) is some(later) and later.rank >= upper.rank)
}

pub fn find_contest(items: [Entry], at: Size) -> Change? {
  require at < items.size - 1
  claim match result {
    some(change) => order_decides(items, at, change.scene, change.property)
      and bid(items[at], change.scene, change.property)?.value == change.to
      and bid(items[at + 1], change.scene, change.property)?.value == change.from
    none => every scene: Scene, property: Text { not order_decides(items, at, scene, property) }
  }

  :rule(upper) = items[at].kind else return none
  :rule(lower) = items[at + 1].kind else return none
  ties = selectors.ties(upper.matches, lower.matches)
  if ties.is_empty() { return none }
  for property, setting in upper.settings {
    invariant every scene: Scene, done: Text {
      _rest.has(done) or not order_decides(items, at, scene, done)
    }

    rival = lower.settings.get(property) else continue
    if rival.is_important != setting.is_important or rival.value == setting.value { continue }
    var exposed = List<Scene>()
    for tie in ties {
      rank = (setting.is_important, tie.specificity)
      if find_unbeaten(items, at, property, rank, tie) is some(scene) { exposed.push(scene) }
    }

    scene = exposed.min_by(each => naming_order(each, upper.matches)) else continue
    return Change { scene, property, from: rival.value, to: setting.value }
  }

  none
}

// The change that's named has the fewest states, and is on the first sample that the upper rule's
// selectors come to.
fn naming_order(scene: Scene, upper: [Match]) -> (Int, Int, Int) {
  selector = upper.find_where(each => each.covers(scene)) else panic("both rules match a tie")
  (scene.situation.states().size, selector, scene.element)
}

// Returns a scene of the tie in which nothing beats its rank, if there is one. Hovering, pressing
// and focusing only bring in more rivals, so it's enough to try the least that the tie needs. But a
// visit can put a `:link` rival out, so a link that matters is tried both ways.
fn find_unbeaten(items: [Entry], at: Size, property: Str, rank: Rank, take tie: Match) -> Scene? {
  below = drop_beaten(edit tie, items[at + 2..], property, rank, loses_ties: true)
  above = drop_beaten(edit tie, items[..at + 2], property, rank, loses_ties: false)
  element = try tie.elements.first_from(0)
  link = (below else above)
    else return Scene { element, box: tie.box, situation: tie.condition.least }
  for state in [State.link, State.visited] {
    condition = tie.condition.joined(Condition.of_state(state, link)) else continue
    if find_unbeaten(items, at, property, rank, Match { ..copy tie, condition }) is some(scene) {
      return scene
    }
  }

  none
}

// Takes out the elements on which one of `rivals` beats this rank whenever the tie arises. If a
// rival only does so until some link is visited, it returns that link.
fn drop_beaten(
  edit tie: Match,
  rivals: [Entry],
  property: Str,
  rank: Rank,
  loses_ties: Bool,
) -> Size? {
  var undecided: Size? = none
  for rival in rivals {
    if tie.elements.is_empty() { break }
    :rule(rule) = rival.kind else continue
    for each in rule.matches {
      if each.box != tie.box or not each.elements.has_any(tie.elements) { continue }
      if not each.condition.holds_in(tie.condition.least) { continue }
      setting = rule.settings.get(property) else break
      if not beats((setting.is_important, each.specificity), rank, loses_ties) { continue }
      match each.condition.unvisited.first_where(link => not tie.condition.unvisited.has(link)) {
        some(link) => undecided = link
        none => tie.elements.remove_all(each.elements)
      }
    }
  }

  undecided
}

fn beats(offer: Rank, rank: Rank, loses_ties: Bool) -> Bool {
  offer > rank or (loses_ties and offer == rank)
}
