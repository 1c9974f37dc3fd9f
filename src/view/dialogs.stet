// The boxes that open over the screen. Esc closes each of them.
part of view

fn show_dialog(edit state: App, output: Path, screen_rows: Size) {
  title = dialog_title(state, state.dialog else return)
  ui.dialog(title, title, width: :percent(90), () => {
    opened = copy state.dialog else return
    match opened {
      :naming(purpose, name) => name_input(edit state, purpose, name)
      :gather(choices, selected) => ui.with_size(height: :fit, (columns, _) => {
        section_choices(edit state, choices, selected, columns, screen_rows)
      })
      :merge(choices, selected) => ui.with_size(height: :fit, (columns, _) => {
        merge_choices(edit state, choices, selected, columns, screen_rows)
      })
      :reading(_, lines) => reader(edit state, lines.value)
      :winners(states, lines) => {
        state_switches(edit state, states)
        reader(edit state, lines.value)
      }
      :confirm_replace => replace_question(edit state, output)
      :confirm_quit => quit_question(edit state, output)
    }

    if ui.is_pressed(:escape) { state.dialog = none }
  })
}

fn dialog_title(state: App, dialog: Dialog) -> Text {
  match dialog {
    :naming(:new_section, _) => "New section, from here down"
    :naming(:renaming, _) => "Rename the section"
    :gather(_, _) => "Gather into a section"
    :merge(choices, _) => {
      choices.value.count(offer => offer.stop is none).with_noun("safe merge", "safe merges")
    }
    :reading(title, _) => title
    :winners(_, _) => state.page.path(state.sample)
    :confirm_replace => "Replace the file?"
    :confirm_quit => "Save before quitting?"
  }
}

fn name_input(edit state: App, purpose: Naming, name: Str) {
  var typed = "{name}"
  is_done = ui.text_input("name", edit typed)
  state.dialog = :naming(purpose, typed)
  if not is_done { return }
  match purpose {
    :new_section => state.add_section(typed)
    :renaming => state.rename_section(typed)
  }
}

fn reader(edit state: App, lines: [Text]) {
  ui.scroll_list("lines", lines.size, height: :at_most(most_reader_rows), at => ui.text(lines[at]))
  if ui.is_pressed(:enter) or is_typed('q') { state.dialog = none }
}

const state_keys: List<(Char, State)> = [
  ('h', :hover),
  ('a', :active),
  ('f', :focus),
  ('v', :visited),
]

fn state_switches(edit state: App, switched_on: [State]) {
  var runs = List<Run>()
  for (key, switch) in state_keys {
    if not state.page.elements[state.sample].can_be(switch) { continue }
    is_on = switched_on.has(switch)
    (mark, style) = if is_on { ("[x]", safe) } else { ("[ ]", muted) }
    runs.push(Run { text: "{mark} {key} {switch.adjective}  ", style })
    if is_typed(key) {
      others = switched_on.filter(other => other != switch)
      state.list_winners(if is_on { others } else { others + [switch] })
    }
  }

  ui.styled_text(runs)
}

fn replace_question(edit state: App, output: Path) {
  proved require state.dialog is some(:confirm_replace)
  claim before saving.save(_, _, _) { is_typed('y') returned true }

  ui.text("{output.display()} holds something other than what was last loaded or saved.")
  ui.label("y replace it  n leave it", style: muted)
  if is_typed('y') { _ = saving.save(edit state, output, may_replace: true) }
  if is_typed('n') { state.dialog = none }
}

fn quit_question(edit state: App, output: Path) {
  ui.label("s save and quit  d discard the changes  Esc go back", style: muted)
  if state.is_after_ctrl_c {
    ui.label("Another Ctrl-C quits without saving.", style: caution)
  }

  if is_typed('s') and saving.save(edit state, output, may_replace: false) { ui.quit() }
  if is_typed('d') { ui.quit() }
}

// A row of a box's list, which is marked with whether choosing it is safe.
data Choice { is_safe: Bool, runs: List<Run> }

// Draws the list and a line below it, and returns which choice is selected. The caller then says
// what Enter would do, in `outcome_rows` rows.
fn choice_list(
  count: Size,
  previous: Size,
  outcome_rows: Size,
  screen_rows: Size,
  choice_at: fn(Size) -> Choice,
) -> Size {
  height = choices_height(count, outcome_rows, screen_rows)
  selected = selectable_list("choices", count, previous, :fixed(height), at => {
    Choice { is_safe, runs } = choice_at(at)
    mark = if is_safe { Run { text: "✓ ", style: safe } } else { Run { text: "✗ ", style: unsafe } }
    ui.styled_text([mark] + runs, wraps: false)
  })

  ui.separator()
  selected
}

fn section_choices(
  edit state: App,
  choices: Frozen<List<Section>>,
  previous: Size,
  columns: Size,
  screen_rows: Size,
) {
  blocker = state.reach.blocker_before(choices.value[previous])
  reason = reason_for(state, blocker)
  reason_rows = paragraph_height(reason, columns, screen_rows)
  outcome_rows = 1 + reason_rows  // for what can't be passed, and why

  selected = choice_list(choices.value.size, previous, outcome_rows, screen_rows, at => {
    section_choice(state, choices.value[at])
  })

  ui.column(height: :fixed(outcome_rows), () => {
    by = blocker?.by else return ui.text("Enter moves it there. No sample will change.")

    ui.label("Can't pass {wording.item_name(state.items(), by)}:")
    paragraph(reason, reason_rows, warning)
  })

  state.dialog = :gather(choices, selected)
  if ui.is_pressed(:enter) { state.gather(choices.value[selected]) }
}

fn section_choice(state: App, section: Section) -> Choice {
  title = Run { text: state.items()[section.start].title() }
  Choice { is_safe: state.reach.blocker_before(section) is none, runs: [title] }
}

fn merge_choices(
  edit state: App,
  choices: Frozen<List<Offer>>,
  previous: Size,
  columns: Size,
  screen_rows: Size,
) {
  Offer { pair, stop } = choices.value[previous]
  (verdict, style): (Text, Style) = match stop {
    none => ("Enter merges them. No sample will change.", safe)
    some(found) => (wording.merge_reason(state.page.value, found), warning)
  }

  both = [pair.first, pair.second]
  verdict_rows = paragraph_height(verdict, columns, screen_rows)
  outcome_rows = both.size + verdict_rows

  selected = choice_list(choices.value.size, previous, outcome_rows, screen_rows, at => {
    merge_choice(state, choices.value[at])
  })

  for at in both {
    ui.label(marked(state, at, whitespace.collapsed(state.items()[at].source)))
  }

  paragraph(verdict, verdict_rows, style)

  state.dialog = :merge(choices, selected)
  if ui.is_pressed(:enter) { state.merge(choices.value[selected].pair) }
}

fn merge_choice(state: App, offer: Offer) -> Choice {
  names = [offer.pair.first, offer.pair.second].map(
    rule => marked(state, rule, wording.item_name(state.items(), rule))
  )
  likeness = Run { text: "  {offer.pair.likeness.description}", style: muted }
  Choice { is_safe: offer.stop is none, runs: [Run { text: names.join(" + ") }, likeness] }
}

// Puts a ? before the text of a rule that matches no sample.
fn marked(state: App, rule: Size, text: Str) -> Text {
  if state.items()[rule].matches_no_sample() { "? {text}" } else { text }
}
