// The boxes that open over the screen. Esc closes each of them.
part of view

fn show_dialog(edit state: App) {
  match copy state.dialog {
    none => {}
    some(:new_section(name)) => dialog(
      edit state,
      "New section, from here down",
      (edit current) => {
        var typed = name
        is_done = ui.text_input("name", edit typed)
        current.dialog = :new_section(typed)
        if is_done { current.add_section(typed) }
      },
    )
    some(:rename_section(name)) => dialog(edit state, "Rename the section", (edit current) => {
      var typed = name
      is_done = ui.text_input("name", edit typed)
      current.dialog = :rename_section(typed)
      if is_done { current.rename_section(typed) }
    })
    some(:gather(choices, selected)) => dialog(
      edit state,
      "Gather into a section",
      (edit current) => { section_choices(edit current, choices, selected) },
    )
    some(:merge(choices, selected)) => {
      title =
        choices.value.count(offer => offer.stop is none).with_noun("safe merge", "safe merges")
      dialog(edit state, title, (edit current) => merge_choices(edit current, choices, selected))
    }
  }
}

fn dialog(edit state: App, title: Str, content: fn(edit App)) {
  ui.dialog(title, title, width: :percent(90), () => {
    content(edit state)
    if ui.is_pressed(:escape) { state.dialog = none }
  })
}

fn verdict(is_safe: Bool) -> Run {
  if is_safe { Run { text: "✓ ", style: safe } } else { Run { text: "✗ ", style: unsafe } }
}

fn section_choices(edit state: App, choices: Frozen<List<Section>>, previous: Size) {
  count = choices.value.size
  listed = ui.list("sections", count, previous, height: :fixed(min(count, 10)), at => {
    section = choices.value[at]
    title = Run { text: state.items()[section.start].title() }
    ui.styled_text([verdict(state.reach.blocker_before(section) is none), title], wraps: false)
  })

  selected = with_letter_keys(listed, count)
  state.dialog = :gather(choices, selected)

  ui.separator()
  ui.column(height: :fixed(3), () => {
    blocker = state.reach.blocker_before(choices.value[selected])
      else return ui.text("Enter moves it there. No sample will change.")

    ui.label("Can't pass {wording.item_name(state.items(), blocker.by)}:")
    ui.text(wording.reason(state.page.value, state.items(), state.cursor, blocker), style: warning)
  })

  if ui.is_pressed(:enter) { state.gather(choices.value[selected]) }
}

fn merge_choices(edit state: App, choices: Frozen<List<Offer>>, previous: Size) {
  count = choices.value.size
  listed = ui.list("merges", count, previous, height: :fixed(min(count, 10)), at => {
    Offer { pair, stop } = choices.value[at]
    names = [pair.first, pair.second].map(rule => wording.item_name(state.items(), rule))
    likeness = Run { text: "  {pair.likeness.description}", style: muted }
    ui.styled_text([verdict(stop is none), Run { text: names.join(" + ") }, likeness], wraps: false)
  })

  selected = with_letter_keys(listed, count)
  state.dialog = :merge(choices, selected)
  offer = choices.value[selected]

  ui.separator()
  for at in [offer.pair.first, offer.pair.second] {
    ui.label(rules.one_line(state.items()[at].source))
  }

  ui.column(height: :fixed(2), () => match offer.stop {
    none => ui.text("Enter merges them. No sample will change.", style: safe)
    some(stop) => ui.text(wording.merge_reason(state.page.value, stop), style: warning)
  })

  if ui.is_pressed(:enter) { state.merge(offer.pair) }
}
