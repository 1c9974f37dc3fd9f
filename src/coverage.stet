// Whether some selectors match wherever and whenever another does, without trying every situation.
import ./scenes { Scene }
import ./selectors { Match, any_covers }
import ./situations { Condition, State }

// No more is hovered, pressed or focused in the scene than the match needs.
spec fn just_covers(own: Match, scene: Scene) -> Bool {
  own.covers(scene)
    and scene.situation.hovered == own.condition.least.hovered
    and scene.situation.active == own.condition.least.active
    and scene.situation.focused == own.condition.least.focused
}

// Returns a scene that `own` covers and none of `others` does, if there is one. Hovering, pressing
// and focusing only make more selectors match, so it's enough to try the least that `own` needs.
// But a visit stops `:link` from matching, so a link that matters is tried both ways.
pub fn find_uncovered(own: Match, others: [Match]) -> Scene? {
  claim match result {
    some(scene) => just_covers(own, scene) and not any_covers(others, scene)
    none => every scene: Scene { not own.covers(scene) or any_covers(others, scene) }
  }

  var rest = remainder(own, others)
  if rest.elements.is_empty() { return none }
  rivals = others.filter(other => can_meet(rest, other))
  while rest.elements.first_from(0) is some(element) {
    invariant every scene: Scene {
      if rest.covers(scene) {
        own.covers(scene)
          and (any_covers(rivals, scene)
            or not any_covers(others, scene)
            or not just_covers(own, scene))
      } else {
        not own.covers(scene) or any_covers(others, scene)
      }
    }

    scene = Scene { element, box: rest.box, situation: copy rest.condition.least }
    rival = find_closest(rivals, scene, rest.condition) else return scene
    link =
      open_links(rivals[rival], rest.condition).last() else panic("a sure rival leaves nothing")
    var shared = copy rest
    shared.elements.retain_all(rivals[rival].elements)
    if find_given(shared, rivals, link, :link) is some(found) { return found }
    if find_given(shared, rivals, link, :visited) is some(found) { return found }
    rest.elements.remove_all(shared.elements)
  }

  none
}

// Searches just the scenes in which the link at this depth is in this state.
fn find_given(own: Match, others: [Match], link: Size, state: State) -> Scene? {
  require state is :link | :visited
  claim match result {
    some(scene) => just_covers(own, scene) and not any_covers(others, scene)
    none => every scene: Scene {
      if own.covers(scene) and scene.situation.visited.has(link) == (state is :visited) {
        any_covers(others, scene)
      }
    }
  }

  condition = try own.condition.joined(Condition.of_state(state, link))
  find_uncovered(Match { ..copy own, condition }, others)
}

// Takes out the elements that one of `others` matches whenever `own` does.
fn remainder(own: Match, others: [Match]) -> Match {
  claim result.box == own.box and identical(result.condition, own.condition)
  claim every scene: Scene {
    if result.covers(scene) {
      own.covers(scene)
    } else {
      not own.covers(scene) or any_covers(others, scene)
    }
  }

  var rest = own
  for other in others {
    if other.box != own.box or not own.condition.implies(other.condition) { continue }
    rest.elements.remove_all(other.elements)
    if rest.elements.is_empty() { break }
  }

  rest
}

fn can_meet(own: Match, other: Match) -> Bool {
  own.box == other.box
    and own.condition.allows(other.condition)
    and own.elements.has_any(other.elements)
}

// Of the rivals that cover the scene, this is the one that leaves the fewest links to try. Any
// would give the right answer, but nested links could then take thousands of tries.
fn find_closest(rivals: [Match], scene: Scene, given: Condition) -> Size? {
  claim result is not none or not any_covers(rivals, scene)

  closest = try rivals.find_min_by(rival => if rival.covers(scene) {
    open_links(rival, given).size
  } else {
    Int.max_value()
  })

  if rivals[closest].covers(scene) { closest } else { none }
}

// The links that the rival needs to be unvisited, and that aren't given to be.
fn open_links(rival: Match, given: Condition) -> List<Size> {
  rival.condition.unvisited.filter(link => not given.unvisited.has(link))
}
