// What the screen shows, and what each key does.
part dialogs, paragraphs

import extra/term_ui as ui
import extra/tui { Run, Style }
import ./app { App, Dialog }
import ./offers { Offer }
import ./reach { Blocker, Reach }
import ./rules { Obstacle }
import ./saving
import ./sections { Section }
import ./sheets { Entry, Item }
import ./situations { State }
import ./whitespace { file_lines, with_plain_spaces }
import ./wording

const safe = Style { color: :green }
const unsafe = Style { color: :red, bold: true }
const warning = Style { color: :red }
const caution = Style { color: :yellow }
const heading = Style { color: :cyan, bold: true }
const muted = Style { dim: true }

const help = """
  ↑ ↓ j k   select, and Tab to go between the rules and the samples
  Enter     read a rule in full, or a sample's winning values
  h a f v   in that list, switch hovered, active, focused, visited
  J K       move a rule or a section down or up (also Shift-↓ ↑)
  ] [       move it down or up as far as is safe
  w         read in full why it can go no further
  g         gather the rule into a section
  n r x     start a section here, rename one, remove a heading
  Space z   fold this section, or all of them
  m         list the merges
  o O       sort declarations in this rule or section, or everywhere
  u U       undo, redo
  s q       save, quit

  ┃ the selection can safely go here     ✗ it can't pass this
  • a sample that the rule matches       ✗ one that would change
  ■ a rule that isn't understood         ? it matches no sample
  Understood: p  *  .class  #id  a b  a > b  a, b  ::before  ::after
    :hover  :active  :focus  :link  :visited, in every situation
  """

// This runs again after every key, so the state is only changed inside a handler.
pub fn show(edit state: App, output: Path) {
  // No other key, in any dialog, replaces other work.
  claim before saving.save(_, _, may_replace) { not may_replace or is_typed('y') returned true }

  ui.intercept_keys(event => {
    state.notice = none  // A notice stays until the next key.
    guard_unsaved_work(edit state, is_ctrl_c: event is :key(:char('c'), :ctrl))
  })

  ui.with_size((columns, rows) => {
    ui.row(height: :fill, () => {
      ui.panel(sheet_title(state), width: :weighted(5), () => rule_list(edit state))
      ui.panel("Samples", width: :weighted(2), () => sample_list(edit state))
    })

    // The lists keep their border and one row.
    status_rows = status_height(state, columns, rows)
    details(state, rows, room: rows - 3 - status_rows)
    status_line(state, status_rows)
    shortcuts(edit state, output)
    show_dialog(edit state, output, rows)
  })
}

fn sheet_title(state: App) -> Text {
  var title = wording.rule_count(state.items())
  unmatched = state.items().count(item => item.matches_no_sample())
  if unmatched > 0 {
    title.add(", {unmatched.with_noun("matches", "match")} no sample")
  }

  if state.has_unsaved_work { title.add(", not saved") }
  title
}

// A box would hide the start of a tall notice, and gives any long reason itself.
fn status_height(state: App, columns: Size, screen_rows: Size) -> Size {
  some(:done(message) | :refused(message)) = state.notice else return 1
  if state.dialog is not none { return 1 }
  rows_given(rows_needed(message, columns), screen_rows, least: 1)
}

fn status_line(state: App, rows: Size) {
  match state.notice {
    some(:done(message)) => paragraph(message, rows, safe)
    some(:refused(message)) => paragraph(message, rows, unsafe)
    none => ui.label(
      "J K move  g gather  n section  m merge  u undo  s save  q quit  ? help",
      style: muted,
    )
  }
}

fn is_typed(letter: Char) -> Bool { ui.is_pressed(:char(letter)) }

fn shortcuts(edit state: App, output: Path) {
  if is_typed('K') or ui.is_pressed(:up, mods: :shift) { state.move(:up, :one_step) }
  if is_typed('J') or ui.is_pressed(:down, mods: :shift) { state.move(:down, :one_step) }
  if is_typed('[') { state.move(:up, :all_the_way) }
  if is_typed(']') { state.move(:down, :all_the_way) }
  if is_typed('w') { read_limits(edit state) }
  if is_typed('g') { state.start_gathering() }
  if is_typed('n') { state.start_new_section() }
  if is_typed('r') { state.start_renaming() }
  if is_typed('x') { state.remove_heading() }
  if is_typed(' ') { state.toggle_fold() }
  if is_typed('z') { state.toggle_all_folds() }
  if is_typed('m') { state.offer_merges() }
  if is_typed('o') { state.sort_selection() }
  if is_typed('O') { state.sort_sheet() }
  if is_typed('u') { state.undo() }
  if is_typed('U') { state.redo() }
  if is_typed('?') { state.read("Keys", file_lines(help)) }
  if is_typed('s') { _ = saving.save(edit state, output, may_replace: false) }
  if is_typed('q') {
    if state.has_unsaved_work { state.dialog = :confirm_quit } else { ui.quit() }
  }
}

// Sees every key, and returns whether it took this one. Ctrl-C asks first, as q does. A second one
// in a row isn't taken, so it ends the program.
fn guard_unsaved_work(edit state: App, is_ctrl_c: Bool) -> Bool {
  should_ask = is_ctrl_c and state.has_unsaved_work and not state.is_after_ctrl_c
  state.is_after_ctrl_c = is_ctrl_c
  if should_ask { state.dialog = :confirm_quit }
  should_ask
}

// Lets j and k do what the arrows do in a list.
fn with_letter_keys(selected: Size, count: Size) -> Size {
  if is_typed('j') and selected + 1 < count { return selected + 1 }
  if is_typed('k') and selected > 0 { return selected - 1 }
  selected
}

fn rule_list(edit state: App) {
  rows = copy state.rows
  previous = rows.value.partition_point(at => at < state.cursor)
  listed = ui.list("rules", rows.value.size, previous, row => item_row(state, rows.value[row]))
  selected = with_letter_keys(listed, rows.value.size)
  if selected != previous { state.select(rows.value[selected]) }
  if ui.is_pressed(:enter) {
    state.read(wording.item_name(state.items(), state.cursor), file_lines(state.selected().text()))
  }
}

fn item_row(state: App, at: Size) {
  items = state.items()
  size = if state.is_folded(at) { reach.selection_size(items, at) } else { 1 }
  number = "{at + 1}".pad_start("{items.size}".size)
  var runs = [reach_mark(state, at, at + size), Run { text: " {number} ", style: muted }]
    + item_runs(items[at].value, state.is_folded(at))
  if size > 1 {
    runs.push(Run { text: "  {wording.rule_count(items[at..at + size])}", style: muted })
  }

  ui.styled_text(runs, wraps: false)
}

// Together these draw a bar beside the rows that the selection can safely go to. The row stands for
// the items from `start` to `end`, which is more than one if it's a folded section.
fn reach_mark(state: App, start: Size, end: Size) -> Run {
  Reach { top, end: bottom, above, below } = state.reach
  if start == state.cursor { return Run { text: "●", style: safe } }
  if [above, below].any(limit => limit is some(blocker) and start <= blocker.by < end) {
    return Run { text: "✗", style: unsafe }
  }

  Run { text: if top <= start < bottom { "┃" } else { " " }, style: safe }
}

fn item_runs(item: Item, is_folded: Bool) -> List<Run> {
  title = item.title()
  match item.kind {
    :heading(_) => [Run { text: "{if is_folded { "▸" } else { "▾" }} {title}", style: heading }]
    :rule(rule) => [
      Run { text: if item.matches_no_sample() { "?" } else { " " }, style: caution },
      Run { text: " {title.pad_end(15)} " },
      Run { text: rule.body_text(), style: muted },
    ]
    :kept(_) => [Run { text: "■ {title.pad_end(15)} kept word for word", style: caution }]
    :comment => [Run { text: "  {title}", style: muted }]
  }
}

fn sample_list(edit state: App) {
  threatened = state.threatened_elements()
  state.sample = ui.list("samples", state.page.elements.size, state.sample, at => {
    element = state.page.elements[at]
    is_matched = state.selected().kind is :rule(rule) and rule.samples().has(at)
    (mark, style) = match (threatened.has(at), is_matched) {
      (true, _) => ("✗", unsafe)
      (false, true) => ("•", safe)
      (false, false) => (" ", Style {})
    }

    ui.label("{mark} {" ".repeat(element.depth)}{element.name.text()}", style: style)
  })

  state.sample = with_letter_keys(state.sample, state.page.elements.size)
  if ui.is_pressed(:enter) { state.list_winners([]) }
}

// The panel about the selection, which takes no more than `room` rows unless that's very few.
fn details(state: App, screen_rows: Size, room: Int) {
  items = state.items()
  ui.panel(
    wording.item_name(items, state.cursor),
    () => ui.with_size(height: :fit, (columns, _) => {
      match items[state.cursor].kind {
        :kept(obstacle) => return kept_lines(obstacle, columns, screen_rows)
        :rule(rule) if rule.matches.is_empty() => {
          ui.label(
            "Matches no sample, so the outline can't tell what it would change.",
            style: caution,
          )
        }
        :rule(rule) => ui.label("Matches {rule.samples().count().with_noun("sample", "samples")}.")
        :heading(_) => ui.label("Moves as a whole, past other sections.")
        :comment => ui.label("A comment, which styles nothing.")
      }

      limit_lines(limits(state), columns, screen_rows, room - 5)  // for the border and three labels
    }),
  )
}

// This is as tall as another rule's details are at the least.
fn kept_lines(obstacle: Obstacle, columns: Size, screen_rows: Size) {
  why = "This rule isn't understood, because {obstacle.text()}."
  rows = rows_given(rows_needed(why, columns), screen_rows, least: 1)
  ui.column(height: :fixed(max(rows + 1, 3 + 2 * least_reason_rows)), () => {
    paragraph(why, rows, caution)
    ui.text("It's kept word for word, and nothing moves past it.")
  })
}

// How far the selection can go one way, and why no further. `reason` is empty if nothing blocks it.
data Limit { distance: Text, reason: Text }

// Returns the limit above the selection, and then the one below.
fn limits(state: App) -> [Limit; 2] {
  items = state.items()
  Reach { top, end, above, below } = state.reach
  selection_end = state.cursor + reach.selection_size(items, state.cursor)
  [
    limit(state, "↑", items[top..state.cursor], items[..top], above),
    limit(state, "↓", items[selection_end..end], items[end..], below),
  ]
}

fn limit(state: App, arrow: Str, passed: [Entry], beyond: [Entry], blocker: Blocker?) -> Limit {
  items = state.items()
  Limit {
    distance: "{arrow} {wording.distance(items, passed, beyond, blocker)}",
    reason: blocker.map(found => wording.reason(state.page.value, items, state.cursor, found))
      else "",
  }
}

// If the two reasons don't fit in `room` together, each gets half of it at most.
fn limit_lines(both: [Limit; 2], columns: Size, screen_rows: Size, room: Int) {
  indent = 2
  needed =
    both.map(each => max(rows_needed(each.reason, max(columns - 2 * indent, 1)), least_reason_rows))
  for at, each in both {
    rows = rows_given(needed[at], if needed.sum() <= room { screen_rows } else { max(room, 0) })
    ui.label(each.distance)
    ui.column(padding: (indent, 0), () => {
      is_cut = rows < needed[at]
      paragraph(each.reason, if is_cut { rows - 1 } else { rows }, warning)
      if is_cut { ui.label("w shows all of it", style: muted) }
    })
  }
}

fn read_limits(edit state: App) {
  lines = limits(state).flat_map(each => [copy each.distance, with_plain_spaces(each.reason)])
  state.read(wording.item_name(state.items(), state.cursor), lines)
}
