// The commands that make and fill sections.
part of app

pub fn App.start_new_section(edit self) {
  if @cursor == 0 and @selected().is_special_at_start() {
    return @refuse("@charset has to stay at the very start of the file.")
  }

  @dialog = :new_section("")
}

pub fn App.start_renaming(edit self) {
  :heading(name) = @selected().kind else return @refuse("Select a heading to rename it.")
  @dialog = :rename_section(name)
}

// Closes the dialog and returns a heading, or else leaves it open for a better name.
fn App.accept_name(edit self, name: Str) -> Entry? {
  heading = sections.new_heading(name.trim(), @margins.newline) else {
    @refuse("A name can't be blank, hold */ or have = at either end.")
    return none
  }

  @dialog = none
  heading
}

pub fn App.add_section(edit self, name: Str) {
  heading = @accept_name(name) else return
  var items = copy @items()
  sections.add_heading(edit items, @cursor, heading)
  @commit(items, @cursor)
}

pub fn App.rename_section(edit self, name: Str) {
  heading = @accept_name(name) else return
  var items = copy @items()
  sections.remove_heading(edit items, @cursor)
  sections.add_heading(edit items, @cursor, heading)
  @commit(items, @cursor)
}

pub fn App.remove_heading(edit self) {
  if not is_heading(@selected()) { return @refuse("Select a heading to remove it.") }
  if @cursor == 0 and @items()[1].is_special_at_start() {
    return @refuse("The next rule would take effect if it came first in the file.")
  }

  var items = copy @items()
  sections.remove_heading(edit items, @cursor)
  position = min(@cursor, items.size - 1)
  @commit(items, position)
}

pub fn App.start_gathering(edit self) {
  if is_heading(@selected()) { return @refuse("Select a rule to gather it into a section.") }
  choices = sections.all(@items())
  if choices.is_empty() {
    return @refuse("There are no sections yet. Press n to start one.")
  }

  @dialog = :gather(Frozen.of(choices), 0)
}

pub fn App.gather(edit self, section: Section) {
  @dialog = none
  var items = copy @items()
  trip = sections.gather(edit items, @cursor, section)
  if trip.stop is some(stop) {
    by = if @cursor < section.start { trip.reached + 1 } else { trip.reached - 1 }
    return @refuse_move(Blocker { by, stop })
  }

  name = wording.item_name(@items(), section.start)
  if trip.reached == @cursor {
    return @refuse("It's already as far into {name} as it can go.")
  }

  @commit(items, trip.reached)
  @notice = :done("Moved into {name}. No sample changed.")
}
