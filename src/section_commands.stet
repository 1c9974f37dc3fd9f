// The commands that make, fill and fold sections.
part of app

pub fn App.start_new_section(edit self) {
  if @cursor == 0 and @selected().is_special_at_start() {
    return @refuse("@charset has to stay at the very start of the file.")
  }

  @dialog = :naming(:new_section, "")
}

pub fn App.start_renaming(edit self) {
  :heading(name) = @selected().kind else return @refuse("Select a heading to rename it.")
  @dialog = :naming(:renaming, name)
}

// Closes the dialog and returns a heading, or else leaves it open for a better name.
fn App.accept_name(edit self, name: Str) -> Entry? {
  heading = sections.new_heading(name.trim(), @surroundings.newline) else {
    @refuse("A name can't be blank, hold */ or have = at either end.")
    return none
  }

  @dialog = none
  heading
}

pub fn App.add_section(edit self, name: Str) {
  heading = @accept_name(name) else return
  var items = copy @items()
  sections.add_heading(edit items, @cursor, heading)
  @commit(items, @cursor)
}

pub fn App.rename_section(edit self, name: Str) {
  heading = @accept_name(name) else return
  var items = copy @items()
  sections.remove_heading(edit items, @cursor)
  sections.add_heading(edit items, @cursor, heading)
  @commit(items, @cursor)
}

pub fn App.remove_heading(edit self) {
  if not @selected().is_heading() { return @refuse("Select a heading to remove it.") }
  if @cursor == 0 and @items()[1].is_special_at_start() {
    return @refuse("The next rule would take effect if it came first in the file.")
  }

  var items = copy @items()
  sections.remove_heading(edit items, @cursor)
  position = min(@cursor, items.size - 1)
  @commit(items, position)
}

pub fn App.start_gathering(edit self) {
  if @selected().is_heading() { return @refuse("Select a rule to gather it into a section.") }
  choices = sections.all(@items())
  if choices.is_empty() {
    return @refuse("There are no sections yet. Press n to start one.")
  }

  @dialog = :gather(Frozen.of(choices), 0)
}

pub fn App.gather(edit self, section: Section) {
  require not @selected().is_heading()

  spec before = old @history.current.value
  spec from = old @cursor
  claim identical(@history.current.value, moved(before, from, 1, @cursor))

  // It gets in exactly if the section was marked as within reach, and stays within that reach.
  claim if (old @reach).blocker_before(section) is none {
    from.clamp(section.start, section.end) <= @cursor
      and @cursor <= (if from >= section.end { section.end } else { section.end - 1 })
      and old @reach.top <= @cursor < old @reach.end
  } else {
    @cursor == from
  }

  @dialog = none
  var items = copy @items()
  trip = sections.gather(edit items, @cursor, section)
  proof reach.safe_is_within_reach(@reach, before, from, trip.reached)
  if trip.stop is some(stop) {
    by = if @cursor < section.start { trip.reached + 1 } else { trip.reached - 1 }
    return @refuse_move(Blocker { by, stop })
  }

  name = wording.item_name(@items(), section.start)
  if trip.reached == @cursor {
    return @refuse("It's already as far into {name} as it can go.")
  }

  proof contents.safe_move_keeps(before, from, 1, trip.reached)
  @commit(items, trip.reached)
  @notice = :done("Moved into {name}. No sample changed.")
}

pub fn App.is_folded(self, at: Size) -> Bool {
  @items()[at].kind is :heading(name) and @folded.has(name)
}

// Folds the section around the cursor, or unfolds it.
pub fn App.toggle_fold(edit self) {
  section = sections.around(@items(), @cursor) else return @refuse("This isn't in a section.")
  name = @items()[section.start].title()
  if @folded.has(name) { _ = @folded.swap_remove(name) } else { @folded.add(name) }
  @select(section.start)
}

// Folds every section, or unfolds them if they're all folded.
pub fn App.toggle_all_folds(edit self) {
  names = Set.of(sections.all(@items()).map(section => @items()[section.start].title()))
  @folded = if @folded.has_all(names) { Set() } else { names }
  @select(sections.around(@items(), @cursor)?.start else @cursor)
}

fn App.unfold_to_cursor(edit self) {
  if sections.around(@items(), @cursor) is some(section) and section.start != @cursor {
    _ = @folded.swap_remove(@items()[section.start].title())
  }

  var rows = List<Size>(), is_hidden = false
  for at, item in @items() {
    if item.is_heading() { is_hidden = @is_folded(at) }
    if item.is_heading() or not is_hidden { rows.push(at) }
  }

  @rows = Frozen.of(rows)
}
