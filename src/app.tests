// Compares the program with the plain model, on generated sheets.
import ./helpers { choose, position_in }
import ./model { Line, Pick }

type Lines = List<Line> where it.size <= 9

// There's always a rule, since a sheet without one is refused.
fn sheet_lines(lines: Lines) -> List<Text> {
  List.filled_by(lines.size, at => lines[at].text(at)) + [`.b { margin-left: 9 }`]
}

fn open(lines: [Text]) -> App {
  page = outline.parse(model.page)
  App.new(sheets.parse(lines.join("\n"), page), page)
}

fn App.saved_lines(self) -> List<Text> {
  @checked_css().lines().filter(line => line != "").map(line => "{line}")
}

test "a rule's reach is exactly the places that are safe for it" (generated: Lines) {
  lines = sheet_lines(generated)
  var state = open(lines)
  for from in 0..lines.size {
    state.select(from)
    if state.selected().is_heading() { continue }
    for to in 0..lines.size {
      expect (state.reach.top <= to < state.reach.end) == model.is_safe_move(lines, from, to)
    }
  }
}

test "the element that's named changes as it's said to, just beyond the reach" (generated: Lines) {
  lines = sheet_lines(generated)
  var state = open(lines)
  for from in 0..lines.size {
    state.select(from)
    for limit in [state.reach.above, state.reach.below] {
      some(Blocker { by, stop: :change(change) }) = limit else continue
      after = model.look(passed(lines, from, by))
      key = (Int(change.scene.element), copy change.property)
      expect model.look(lines).get(key) == change.from and after.get(key) == change.to
      expect change.from != change.to
    }
  }
}

// The lines after the one at `from`, or its section, has gone just past the one at `by`.
fn passed(lines: [Text], from: Size, by: Size) -> List<Text> {
  if not lines[from].starts_with("/*") { return model.moved(lines, from, by) }
  end_of = List.filled_by(lines.size, at => {
    at + 1 + (lines[at + 1..].find_where(line => line.starts_with("/*")) else lines.size - at - 1)
  })

  (start, middle, end) = if by < from {
    (by, from, end_of[from])
  } else {
    (from, end_of[from], end_of[by])
  }

  lines[..start] + lines[middle..end] + lines[start..middle] + lines[end..]
}

test "a merge is offered as safe exactly if it is" (generated: Lines) {
  lines = sheet_lines(generated)
  for Offer { pair, stop } in offers.find(open(lines).items()) {
    expect (stop is none) == model.is_safe_merge(lines, pair.first, pair.second)
    var state = open(lines)
    state.merge(pair)
    expect state.items().size == if stop is none { lines.size - 1 } else { lines.size }
  }
}

test "a section is shown as reachable exactly if a rule can be gathered into it" (
  generated: Lines,
) {
  start = open(sheet_lines(generated))
  for from, item in start.items() {
    if item.is_heading() { continue }
    for section in sections.all(start.items()) {
      var items = copy start.items()
      is_shown_safe = reach.measure(items, from).blocker_before(section) is none
      expect (sections.gather(edit items, from, section).stop is none) == is_shown_safe
    }
  }
}

type Command =
  | move(Direction, Distance)
  | gather(Pick)
  | merge(Pick)
  | sort_selection
  | sort_sheet
  | add_section
  | remove_heading
  | undo
  | redo

type Steps = List<(u8, Command)> where it.size <= 15

fn App.run(edit self, command: Command) {
  match command {
    :move(direction, distance) => @move(direction, distance)
    :gather(pick) => {
      @start_gathering()
      if @dialog.take() is some(:gather(choices, _)) { @gather(choose(choices.value, pick)) }
    }
    :merge(pick) => {
      choices = offers.find(@items())
      if not choices.is_empty() { @merge(choose(choices, pick).pair) }
      @dialog = none
    }
    :sort_selection => @sort_selection()
    :sort_sheet => @sort_sheet()
    :add_section => @add_section("New")
    :remove_heading => @remove_heading()
    :undo => @undo()
    :redo => @redo()
  }
}

test "tidying changes no look, loses nothing and passes no unknown rule" (
  generated: Lines,
  steps: Steps,
) {
  lines = sheet_lines(generated)
  (look, contents) = (model.look(lines), model.contents(lines))
  var state = open(lines)
  for (position, command) in steps {
    state.select(position_in(state.items(), position))
    state.run(command)
    saved = state.saved_lines()
    expect model.look(saved) == look and model.contents(saved) == contents
  }
}
