// The panel below the lists, which says how far the selection can go and why no further.
part of view

fn details(state: App, screen_rows: Size, status_rows: Size) {
  items = state.items()
  ui.panel(
    wording.item_name(items, state.cursor),
    () => ui.with_size(height: :fit, (columns, _) => {
      match items[state.cursor].kind {
        :kept(obstacle) => return kept_lines(obstacle, columns, screen_rows)
        :rule(rule) if rule.matches.is_empty() => {
          ui.label(
            "Matches no sample, so the outline can't tell what it would change.",
            style: caution,
          )
        }
        :rule(rule) => ui.label("Matches {rule.samples().count().with_noun("sample", "samples")}.")
        :heading(_) => ui.label("Moves as a whole, past other sections.")
        :comment => ui.label("A comment, which styles nothing.")
      }

      limit_lines(limits(state), columns, screen_rows, status_rows)
    }),
  )
}

// This is as tall as another rule's details are at the least.
fn kept_lines(obstacle: Obstacle, columns: Size, screen_rows: Size) {
  why = "This rule isn't understood, because {obstacle.text()}."
  rows = paragraph_height(why, columns, screen_rows, least: 1)
  ui.column(height: :fixed(max(rows + 1, least_details_rows)), () => {
    paragraph(why, rows, caution)
    ui.text("It's kept word for word, and nothing moves past it.")
  })
}

// How far the selection can go one way, and why no further. `reason` is empty if nothing blocks it.
data Limit { distance: Text, reason: Text }

// Returns the limit above the selection, and then the one below.
fn limits(state: App) -> [Limit; 2] {
  items = state.items()
  Reach { top, end, above, below } = state.reach
  selection_end = state.cursor + reach.selection_size(items, state.cursor)
  [
    limit(state, "↑", items[top..state.cursor], items[..top], above),
    limit(state, "↓", items[selection_end..end], items[end..], below),
  ]
}

fn limit(state: App, arrow: Str, passed: [Entry], beyond: [Entry], blocker: Blocker?) -> Limit {
  distance = wording.distance(state.items(), passed, beyond, blocker)
  Limit { distance: "{arrow} {distance}", reason: reason_for(state, blocker) }
}

// Why the selection can't pass the blocker, which is empty if there's none.
fn reason_for(state: App, blocker: Blocker?) -> Text {
  found = blocker else return ""
  wording.reason(state.page.value, state.items(), state.cursor, found)
}

fn limit_lines(both: [Limit; 2], columns: Size, screen_rows: Size, status_rows: Size) {
  indent = 2
  needed = both.map(each => rows_needed(each.reason, max(columns - 2 * indent, 1)))
  heights = reason_heights(needed, screen_rows, status_rows)
  for at, each in both {
    rows = heights[at]
    ui.label(each.distance)
    ui.column(padding: (indent, 0), () => {
      is_cut = rows < needed[at]
      paragraph(each.reason, if is_cut { rows - 1 } else { rows }, warning)
      if is_cut { ui.label("w shows all of it", style: muted) }
    })
  }
}

fn read_limits(edit state: App) {
  lines = limits(state).flat_map(each => [copy each.distance, with_plain_spaces(each.reason)])
  state.read(wording.item_name(state.items(), state.cursor), lines)
}
