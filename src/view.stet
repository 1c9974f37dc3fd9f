// What the screen shows, and what each key does.
part dialogs

import extra/term_ui as ui
import extra/tui { Run, Style }
import ./app { App }
import ./reach { Blocker }
import ./sections { Section }
import ./sheets { Item }
import ./wording

const safe = Style { color: :green }
const unsafe = Style { color: :red, bold: true }
const warning = Style { color: :red }
const caution = Style { color: :yellow }
const muted = Style { dim: true }

// This runs again after every key, so the state is only changed inside a handler.
pub fn show(edit state: App) {
  ui.row(height: :fill, () => {
    ui.panel(wording.rule_count(state.items()), width: :weighted(5), () => rule_list(edit state))
    ui.panel("Samples", width: :weighted(2), () => sample_list(edit state))
  })

  ui.panel(wording.item_name(state.items(), state.cursor), height: :fixed(7), () => details(state))
  status_line(state)
  shortcuts(edit state)
  show_dialog(edit state)
}

fn status_line(state: App) {
  match state.notice {
    some(:done(message)) => ui.label(message, style: safe)
    some(:refused(message)) => ui.label(message, style: unsafe)
    none => ui.label("J K move  g gather  n new section  u undo  q quit", style: muted)
  }
}

fn is_typed(letter: Char) -> Bool { ui.is_pressed(:char(letter)) }

fn shortcuts(edit state: App) {
  if is_typed('K') or ui.is_pressed(:up, mods: :shift) { state.move(:up, :one_step) }
  if is_typed('J') or ui.is_pressed(:down, mods: :shift) { state.move(:down, :one_step) }
  if is_typed('[') { state.move(:up, :all_the_way) }
  if is_typed(']') { state.move(:down, :all_the_way) }
  if is_typed('g') { state.start_gathering() }
  if is_typed('n') { state.start_new_section() }
  if is_typed('r') { state.start_renaming() }
  if is_typed('x') { state.remove_heading() }
  if is_typed('u') { state.undo() }
  if is_typed('U') { state.redo() }
  if is_typed('q') { ui.quit() }
}

// Lets j and k do what the arrows do in a list.
fn with_letter_keys(selected: Size, count: Size) -> Size {
  if is_typed('j') and selected + 1 < count { return selected + 1 }
  if is_typed('k') and selected > 0 { return selected - 1 }
  selected
}

fn rule_list(edit state: App) {
  count = state.items().size
  listed = ui.list("rules", count, state.cursor, at => {
    number = Run { text: "{at + 1} ".pad_start("{count} ".size + 1), style: muted }
    ui.styled_text(
      [reach_mark(state, at), number] + item_runs(state.items()[at].value),
      wraps: false,
    )
  })

  selected = with_letter_keys(listed, count)
  if selected != state.cursor { state.select(selected) }
}

// Together these draw a bar beside the rows that the selection can safely go to.
fn reach_mark(state: App, at: Size) -> Run {
  limits = state.reach
  if at == state.cursor { return Run { text: "●", style: safe } }
  if limits.top <= at < limits.end { return Run { text: "┃", style: safe } }
  if limits.above?.by == at or limits.below?.by == at { return Run { text: "✗", style: unsafe } }
  Run { text: " " }
}

fn item_runs(item: Item) -> List<Run> {
  title = item.title()
  match item.kind {
    :heading(_) => [Run { text: title, style: Style { color: :cyan, bold: true } }]
    :rule(rule) => [
      Run { text: "  {title.pad_end(15)} " },
      Run { text: rule.body_text(), style: muted },
    ]
    :kept(_) => [Run { text: "■ {title.pad_end(15)} kept word for word", style: caution }]
    :comment => [Run { text: "  {title}", style: muted }]
  }
}

fn sample_list(edit state: App) {
  threatened = state.threatened_elements()
  state.sample = ui.list("samples", state.page.elements.size, state.sample, at => {
    element = state.page.elements[at]
    is_matched = state.selected().kind is :rule(rule) and rule.matches.has(at)
    (mark, style) = match (threatened.has(at), is_matched) {
      (true, _) => ("✗", unsafe)
      (false, true) => ("•", safe)
      (false, false) => (" ", Style {})
    }

    ui.label("{mark} {" ".repeat(element.depth)}{element.name.text()}", style: style)
  })

  state.sample = with_letter_keys(state.sample, state.page.elements.size)
}

fn details(state: App) {
  items = state.items()
  match items[state.cursor].kind {
    :kept(obstacle) => {
      ui.text("This rule isn't understood, because {obstacle.text()}.", style: caution)
      return ui.text("It's kept word for word, and nothing moves past it.")
    }
    :rule(rule) if rule.matches.is_empty() => {
      ui.label("Matches no sample, so the outline can't tell what it would change.", style: caution)
    }
    :rule(rule) => ui.label("Matches {rule.matches.size.with_noun("sample", "samples")}.")
    :heading(_) => ui.label("Moves as a whole, past other sections.")
    :comment => ui.label("A comment, which styles nothing.")
  }

  selection_end = state.cursor + reach.selection_size(items, state.cursor)
  limit_lines(state, "↑", state.reach.top, state.cursor, state.reach.above)
  limit_lines(state, "↓", selection_end, state.reach.end, state.reach.below)
}

// The selection can pass the items from `start` to `end`.
fn limit_lines(state: App, arrow: Str, start: Size, end: Size, blocker: Blocker?) {
  items = state.items()
  ui.label("{arrow} {wording.distance(items, items[start..end], blocker)}")
  why = blocker.map(limit => wording.reason(state.page.value, items, state.cursor, limit))
  ui.label("  {why else ""}", style: warning)
}
