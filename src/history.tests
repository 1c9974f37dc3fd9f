import ./helpers { read_items, titles }

test "edits are undone and redone with their cursors, until a new edit is made" {
  var history = History.new(read_items(`p {} h1 {}`))
  history.record(history.current.value.reversed(), 0)
  expect history.undo(1) == 0 and titles(history.current.value) == "p | h1"
  expect history.undo(0) is none
  expect history.redo(0) == 1 and titles(history.current.value) == "h1 | p"

  _ = history.undo(1)
  history.record(history.current.value.reversed(), 1)
  expect history.redo(0) is none
}
