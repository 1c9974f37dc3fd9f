// The outliner's state and what each command does to it. Nothing here draws or touches a file.
part section_commands

import ./cascade { looks_same }
import ./contents { same_contents }
import ./history { History }
import ./merges { Pair }
import ./offers { Offer }
import ./outline { Outline }
import ./moves { moved }
import ./reach { Blocker, Direction, Distance, Reach, size_at }
import ./sections { Section }
import ./sheets { Entry, Surroundings, Sheet }
import ./situations { Situation, State }
import ./sorting
import ./winners
import ./wording

// What the last command has to say.
pub type Notice = done(Text) | refused(Text)

// What a section's name is being typed for.
pub type Naming = new_section | renaming

// A box that takes the keys until it's closed.
pub type Dialog =
  | naming(purpose: Naming, name: Text)
  | gather(choices: Frozen<List<Section>>, selected: Size)
  | merge(choices: Frozen<List<Offer>>, selected: Size)
  | reading(title: Text, lines: Frozen<List<Text>>)
  | winners(states: List<State>, lines: Frozen<List<Text>>)
  | confirm_replace
  | confirm_quit

pub type App {
  pub readonly page: Frozen<Outline>,
  pub readonly cursor: Size = 0,                          // a position among the items
  pub readonly reach: Reach,                              // of the item at the cursor
  pub readonly rows: Frozen<List<Size>> = Frozen.of([]),  // the positions that aren't folded away
  pub readonly saved_css: Frozen<Text>,                   // what was last loaded or saved
  pub readonly has_unsaved_work: Bool = false,
  pub sample: Size = 0,  // the selected element
  pub notice: Notice? = none,
  pub dialog: Dialog? = none,
  pub is_after_ctrl_c: Bool = false,  // whether that was the last key
  folded: Set<Text> = Set(),          // the names of sections
  surroundings: Surroundings,
  history: History,
}
  // What's shown is never out of date.
  claim reach.is_true_reach(
    @reach,
    @history.current.value,
    @cursor,
    size_at(@history.current.value, @cursor),
  )
  claim @has_unsaved_work == is_unsaved(@history.current.value, @surroundings, @saved_css.value)

  // Every version is compared with the sheet that was loaded, and with the same samples.
  claim every method {
    identical(@history.loaded, old @history.loaded) and identical(@page, old @page)
  }

fn is_unsaved(items: [Entry], surroundings: Surroundings, saved_css: Str) -> Bool {
  sheets.render(items, surroundings) != saved_css
}

pub fn App.new(take sheet: Sheet, take page: Outline) -> App {
  require not sheet.items.is_empty()
  claim identical(result.history.loaded.value, (old sheet).items)

  Sheet { items, surroundings } = take sheet
  var app = App {
    page: Frozen.of(page),
    reach: reach.measure(items, 0),
    saved_css: Frozen.of(sheets.render(items, surroundings)),
    surroundings,
    history: History.new(items),
  }

  app.select(0)
  app
}

pub fn App.items(self) -> [Entry] { @history.current.value }

pub fn App.selected(self) -> read Entry { @history.current.value[@cursor] }

pub fn App.select(edit self, position: Size) {
  @reach = reach.measure(@items(), position)
  @cursor = position
  @show_selection()
}

// Brings the cursor into sight, and selects an element that limits the item there.
fn App.show_selection(edit self) {
  @unfold_to_cursor()
  if @threatened_elements().first() is some(element) { @sample = element }
}

// The elements that would change just beyond the reach, below it and then above it.
pub fn App.threatened_elements(self) -> List<Int> {
  [@reach.below, @reach.above].filter_map(blocker => {
    if blocker?.stop is some(:change(change)) { change.scene.element } else { none }
  })
}

pub fn App.read(edit self, title: Str, take lines: List<Text>) {
  @dialog = :reading(title, Frozen.of(lines))
}

// Lists the winning values that the selected sample has while it's in these states.
pub fn App.list_winners(edit self, states: [State]) {
  claim identical(self, App { ..old self, dialog: @dialog })

  situation = Situation.with_states(states, @page.elements[@sample].depth)
  @dialog = :winners(states, Frozen.of(winners.describe(@items(), @sample, situation)))
}

// Makes an edit, and leaves the cursor at `position`.
fn App.commit(edit self, take items: List<Entry>, position: Size) {
  proved require looks_same(@history.current.value, items)
  proved require same_contents(@history.current.value, items)
  claim identical(@history.current.value, old items) and @cursor == position

  var edited = @history
  edited.record(items, @cursor)
  @adopt(edited, position)
}

// Changes the sheet together with all that's worked out from it.
fn App.adopt(edit self, take edited: History, position: Size) {
  proved require identical(edited.loaded, @history.loaded)

  @has_unsaved_work = is_unsaved(edited.current.value, @surroundings, @saved_css.value)
  @reach = reach.measure(edited.current.value, position)
  @cursor = position
  @history = edited
  @show_selection()
}

// Returns the text to save, having checked that it's read back as the sheet on the screen.
pub fn App.checked_css(self) -> Text {
  claim sheets.reads_as(result, @items(), @page.value)
  claim not is_unsaved(@items(), @surroundings, result)

  css = sheets.render(@items(), @surroundings)
  if not sheets.reads_as(css, @items(), @page.value) {
    panic("a sheet reads back as it was written")
  }

  css
}

pub fn App.mark_saved(edit self, take css: Text) {
  proved require not is_unsaved(@history.current.value, @surroundings, css)

  @saved_css = Frozen.of(css)
  @has_unsaved_work = false
}

fn App.refuse_move(edit self, blocker: Blocker) {
  reason = wording.reason(@page.value, @items(), @cursor, blocker)
  @refuse("Not moved: {reason}")
}

pub fn App.move(edit self, direction: Direction, distance: Distance) {
  spec before = old @history.current.value
  spec from = old @cursor
  claim identical(@history.current.value, moved(before, from, size_at(before, from), @cursor))
  claim reach.keeps_to(old @reach, before, from, direction, distance, @cursor)

  var items = copy @items()
  journey = reach.go(edit items, @cursor, direction, distance)
  proof reach.journey_keeps_to_reach(@reach, journey, before, from, direction, distance)
  proof contents.safe_move_keeps(before, from, size_at(before, from), journey.position)
  if journey.position != @cursor {
    @commit(items, journey.position)
  } else if journey.blocker is some(blocker) {
    @refuse_move(blocker)
  }
}

// Lists the merges, starting at one that the selected rule is part of.
pub fn App.offer_merges(edit self) {
  choices = offers.find(@items())
  if choices.is_empty() {
    return @refuse("No two rules have the same selectors or declarations.")
  }

  own = choices.find_where(offer => offer.pair.first == @cursor or offer.pair.second == @cursor)
  @dialog = :merge(Frozen.of(choices), own else 0)
}

// The list stays open while it has a safe merge left.
pub fn App.merge(edit self, pair: Pair) {
  claim identical(
    sections.headings(@history.current.value),
    sections.headings(old @history.current.value),
  )

  var items = copy @items()
  match merges.merge(edit items, pair, @page.value, @surroundings.newline) {
    :stopped(stop) => @refuse("Not merged: {wording.merge_reason(@page.value, stop)}")
    :met(at) => {
      @commit(items, at)
      @notice = :done("Merged into {wording.item_name(@items(), at)}. No sample changed.")
      choices = offers.find(@items())
      has_more = choices.any(offer => offer.stop is none)
      @dialog = if has_more { :merge(Frozen.of(choices), 0) } else { none }
    }
  }
}

// Sorts the selected rule, or each rule in the selected heading's section.
pub fn App.sort_selection(edit self) {
  if @selected().kind is :comment { return @refuse("Select a rule or a heading to sort it.") }
  end = @cursor + reach.selection_size(@items(), @cursor)
  @sort(@cursor, end, gives_reason: @selected().is_rule_or_kept())
}

pub fn App.sort_sheet(edit self) { @sort(0, @items().size, gives_reason: false) }

fn App.sort(edit self, start: Size, end: Size, gives_reason: Bool) {
  var items = copy @items()
  report = sorting.sort(edit items, start, end, @surroundings.newline)
  if report.sorted > 0 { @commit(items, @cursor) }
  message = wording.sort_report(report, gives_reason)
  @notice = if report.refusals.is_empty() { :done(message) } else { :refused(message) }
}

pub fn App.undo(edit self) {
  var edited = @history
  position = edited.undo(@cursor) else return @refuse("Nothing to undo.")
  @adopt(edited, position)
}

pub fn App.redo(edit self) {
  var edited = @history
  position = edited.redo(@cursor) else return @refuse("Nothing to redo.")
  @adopt(edited, position)
}

fn App.refuse(edit self, message: Str) { @notice = :refused(message) }
