// What each key does while no box is open, and what Ctrl-C does at any time.
part of view

const help = """
  ↑ ↓ j k   select, and Tab to go between the rules and the samples
  Enter     read a rule in full, or a sample's winning values
  h a f v   in that list, switch hovered, active, focused, visited
  J K       move a rule or a section down or up (also Shift-↓ ↑)
  ] [       move it down or up as far as is safe
  w         read in full why it can go no further
  g         gather the rule into a section
  n r x     start a section here, rename one, remove a heading
  Space z   fold this section, or all of them
  m         list the merges
  o O       sort declarations in this rule or section, or everywhere
  u U       undo, redo
  s q       save, quit

  ┃ the selection can safely go here     ✗ it can't pass this
  • a sample that the rule matches       ✗ one that would change
  ■ a rule that isn't understood         ? it matches no sample
  Understood: p  *  .class  #id  a b  a > b  a, b  ::before  ::after
    :hover  :active  :focus  :link  :visited, in every situation
  """

fn is_typed(letter: Char) -> Bool { ui.is_pressed(:char(letter)) }

fn shortcuts(edit state: App, output: Path) {
  if is_typed('K') or ui.is_pressed(:up, mods: :shift) { state.move(:up, :one_step) }
  if is_typed('J') or ui.is_pressed(:down, mods: :shift) { state.move(:down, :one_step) }
  if is_typed('[') { state.move(:up, :all_the_way) }
  if is_typed(']') { state.move(:down, :all_the_way) }
  if is_typed('w') { read_limits(edit state) }
  if is_typed('g') { state.start_gathering() }
  if is_typed('n') { state.start_new_section() }
  if is_typed('r') { state.start_renaming() }
  if is_typed('x') { state.remove_heading() }
  if is_typed(' ') { state.toggle_fold() }
  if is_typed('z') { state.toggle_all_folds() }
  if is_typed('m') { state.offer_merges() }
  if is_typed('o') { state.sort_selection() }
  if is_typed('O') { state.sort_sheet() }
  if is_typed('u') { state.undo() }
  if is_typed('U') { state.redo() }
  if is_typed('?') { state.read("Keys", file_lines(help)) }
  if is_typed('s') { _ = saving.save(edit state, output, may_replace: false) }
  if is_typed('q') {
    if state.has_unsaved_work { state.dialog = :confirm_quit } else { ui.quit() }
  }
}

// Sees every key, and returns whether it took this one. Ctrl-C asks first, as q does. A second one
// in a row isn't taken, so it ends the program.
fn guard_unsaved_work(edit state: App, is_ctrl_c: Bool) -> Bool {
  should_ask = is_ctrl_c and state.has_unsaved_work and not state.is_after_ctrl_c
  state.is_after_ctrl_c = is_ctrl_c
  if should_ask { state.dialog = :confirm_quit }
  should_ask
}
