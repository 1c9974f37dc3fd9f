// What a visitor is doing, and what a selector asks of that.
//
// A selector only looks at a sample and its ancestors, which are its *path*. So a situation is
// described from one sample's point of view, and names the elements of its path by their depth.

// The cases are named as in CSS.
pub table State | adjective: Str {
  hover         | "hovered"
  active        | "active"
  focus         | "focused"
}

// `hovered` and `active` count elements from the top of the path, since the ancestors of an element
// in either state are in it too. With nothing given, it's at rest.
pub data Situation { hovered: Size = 0, active: Size = 0, focused: Size? = none }

// The least that's going on when the element at this depth is in this state.
pub fn Situation.of(state: State, depth: Size) -> Situation {
  match state {
    :hover => Situation { hovered: depth + 1 }
    :active => Situation { active: depth + 1 }
    :focus => Situation { focused: depth }
  }
}

// Whether all that's going on in `other` is going on here too.
pub fn Situation.includes(self, other: Situation) -> Bool {
  @hovered >= other.hovered
    and @active >= other.active
    and (other.focused is none or @focused == other.focused)
}

// Returns the least situation that includes both, or none if they focus different elements.
pub fn Situation.joined(self, other: Situation) -> Situation? {
  if @focused is some(one) and other.focused is some(another) and one != another { return none }
  Situation {
    hovered: max(@hovered, other.hovered),
    active: max(@active, other.active),
    focused: @focused else other.focused,
  }
}

// The states that bring it about, each with its element's depth, from the outermost in.
pub fn Situation.states(self) -> List<(State, Size)> {
  var found = List<(State, Size)>()
  if @hovered > 0 { found.push((:hover, @hovered - 1)) }
  if @active > 0 { found.push((:active, @active - 1)) }
  if @focused is some(depth) { found.push((:focus, depth)) }
  found.sorted_by(((_, depth)) => depth)
}
