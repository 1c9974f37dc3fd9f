// What a visitor is doing, and what a selector asks of that.
//
// A selector only looks at a sample and its ancestors, which are its *path*. So a situation is
// described from one sample's point of view, and names the elements of its path by their depth.

// The cases are named as in CSS.
pub table State | adjective: Str {
  hover         | "hovered"
  active        | "active"
  focus         | "focused"
  link          | "unvisited"
  visited       | "visited"
}

// `hovered` and `active` count elements from the top of the path, since the ancestors of an element
// in either state are in it too. With nothing given, it's at rest.
pub data Situation {
  hovered: Size = 0,
  active: Size = 0,
  focused: Size? = none,
  visited: List<Size> = [],
}

// The least that's going on when the element at this depth is in these states.
pub fn Situation.with_states(states: [State], depth: Size) -> Situation {
  Situation {
    hovered: if states.has(:hover) { depth + 1 } else { 0 },
    active: if states.has(:active) { depth + 1 } else { 0 },
    focused: if states.has(:focus) { depth } else { none },
    visited: if states.has(:visited) { [depth] } else { [] },
  }
}

// Whether all that's going on in `other` is going on here too.
pub fn Situation.includes(self, other: Situation) -> Bool {
  @hovered >= other.hovered
    and @active >= other.active
    and (other.focused is none or @focused == other.focused)
    and other.visited.all(link => @visited.has(link))
}

// The states that bring it about, each with its element's depth, from the outermost in.
pub fn Situation.states(self) -> List<(State, Size)> {
  var found = List<(State, Size)>()
  if @hovered > 0 { found.push((:hover, @hovered - 1)) }
  if @active > 0 { found.push((:active, @active - 1)) }
  if @focused is some(depth) { found.push((:focus, depth)) }
  for depth in @visited { found.push((:visited, depth)) }
  found.sorted_by(((_, depth)) => depth)
}

// The situations in which less is going on, the least first. One state alone can bring in a rule
// that hides a change, so these have every mix. But there could be too many mixes of links, so
// they only leave out one visit, or all of them.
pub fn Situation.lesser(self) -> List<Situation> {
  var visits: List<List<Size>> = [[]]
  for link in @visited { visits.push_unique(@visited.filter(other => other != link)) }
  visits.push_unique(@visited)

  var found = List<Situation>()
  for visited in visits {
    for hovered in 0..=@hovered {
      for active in 0..=@active {
        found.push(Situation { hovered, active, visited: copy visited })
        if @focused is not none {
          found.push(Situation { hovered, active, focused: @focused, visited: copy visited })
        }
      }
    }
  }

  found.filter(situation => situation != self)
}

// What a selector asks of a situation. Only `:link` asks for something not to be going on.
pub data Condition { least: Situation = Situation {}, unvisited: List<Size> = [] }
  where unvisited.all(link => not least.visited.has(link))

pub fn Condition.of_state(state: State, depth: Size) -> Condition {
  claim every situation: Situation {
    result.holds_in(situation) == match state {
      :hover => depth < situation.hovered
      :active => depth < situation.active
      :focus => situation.focused == depth
      :link => not situation.visited.has(depth)
      :visited => situation.visited.has(depth)
    }
  }

  Condition {
    least: Situation.with_states([state], depth),
    unvisited: if state is :link { [depth] } else { [] },
  }
}

pub fn Condition.holds_in(self, situation: Situation) -> Bool {
  situation.includes(@least) and @unvisited.all(link => not situation.visited.has(link))
}

pub fn Condition.implies(self, other: Condition) -> Bool {
  @least.includes(other.least) and other.unvisited.all(link => @unvisited.has(link))
}

// Whether both can hold with no more hovering, pressing or focusing than this one needs.
pub fn Condition.allows(self, other: Condition) -> Bool {
  @least.hovered >= other.least.hovered
    and @least.active >= other.least.active
    and (other.least.focused is none or @least.focused == other.least.focused)
    and other.least.visited.all(link => not @unvisited.has(link))
    and other.unvisited.all(link => not @least.visited.has(link))
}

// Returns the condition that both hold, or none if they never do.
pub fn Condition.joined(self, other: Condition) -> Condition? {
  claim every situation: Situation {
    (@holds_in(situation) and other.holds_in(situation))
      == (result is some(both) and both.holds_in(situation))
  }

  if @least.focused is some(one) and other.least.focused is some(another) and one != another {
    return none
  }

  least = Situation {
    hovered: max(@least.hovered, other.least.hovered),
    active: max(@least.active, other.least.active),
    focused: @least.focused else other.least.focused,
    visited: union(@least.visited, other.least.visited),
  }

  unvisited = union(@unvisited, other.unvisited)
  if unvisited.any(link => least.visited.has(link)) { return none }
  Condition { least, unvisited }
}

fn union(links: [Size], others: [Size]) -> List<Size> {
  claim every link: Size { result.has(link) == (links.has(link) or others.has(link)) }

  links + others.filter(link => not links.has(link))
}
