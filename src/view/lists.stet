// The two lists at the top of the screen: the sheet's items, and the samples.
part of view

// A list in which j and k do what the arrows do. Returns which row is selected.
fn selectable_list(
  name: Str,
  count: Size,
  previous: Size,
  height: ui.Length,
  row: fn(Size),
) -> Size {
  selected = ui.list(name, count, previous, height: height, row)
  if is_typed('j') and selected + 1 < count { return selected + 1 }
  if is_typed('k') and selected > 0 { return selected - 1 }
  selected
}

fn rule_list(edit state: App) {
  rows = copy state.rows
  previous = rows.value.partition_point(at => at < state.cursor)
  selected = selectable_list(
    "rules",
    rows.value.size,
    previous,
    :fill,
    row => item_row(state, rows.value[row]),
  )
  if selected != previous { state.select(rows.value[selected]) }
  if ui.is_pressed(:enter) {
    state.read(wording.item_name(state.items(), state.cursor), file_lines(state.selected().text()))
  }
}

fn item_row(state: App, at: Size) {
  items = state.items()
  size = if state.is_folded(at) { reach.selection_size(items, at) } else { 1 }
  number = "{at + 1}".pad_start("{items.size}".size)
  var runs = [reach_mark(state, at, at + size), Run { text: " {number} ", style: muted }]
    + item_runs(items[at].value, state.is_folded(at))
  if size > 1 {
    runs.push(Run { text: "  {wording.rule_count(items[at..at + size])}", style: muted })
  }

  ui.styled_text(runs, wraps: false)
}

// Together these draw a bar beside the rows that the selection can safely go to. The row stands for
// the items from `start` to `end`, which is more than one if it's a folded section.
fn reach_mark(state: App, start: Size, end: Size) -> Run {
  Reach { top, end: bottom, above, below } = state.reach
  if start == state.cursor { return Run { text: "●", style: safe } }
  if [above, below].any(limit => limit is some(blocker) and start <= blocker.by < end) {
    return Run { text: "✗", style: unsafe }
  }

  Run { text: if top <= start < bottom { "┃" } else { " " }, style: safe }
}

fn item_runs(item: Item, is_folded: Bool) -> List<Run> {
  title = item.title()
  match item.kind {
    :heading(_) => [Run { text: "{if is_folded { "▸" } else { "▾" }} {title}", style: heading }]
    :rule(rule) => [
      Run { text: if item.matches_no_sample() { "?" } else { " " }, style: caution },
      Run { text: " {title.pad_end(15)} " },
      Run { text: rule.body_text(), style: muted },
    ]
    :kept(_) => [Run { text: "■ {title.pad_end(15)} kept word for word", style: caution }]
    :comment => [Run { text: "  {title}", style: muted }]
  }
}

fn sample_list(edit state: App) {
  threatened = state.threatened_elements()
  state.sample = selectable_list("samples", state.page.elements.size, state.sample, :fill, at => {
    element = state.page.elements[at]
    is_matched = state.selected().kind is :rule(rule) and rule.samples().has(at)
    (mark, style) = match (threatened.has(at), is_matched) {
      (true, _) => ("✗", unsafe)
      (false, true) => ("•", safe)
      (false, false) => (" ", Style {})
    }

    ui.label("{mark} {" ".repeat(element.depth)}{element.name.text()}", style: style)
  })

  if ui.is_pressed(:enter) { state.list_winners([]) }
}
