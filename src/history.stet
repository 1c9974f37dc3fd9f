// The sheet as it's tidied, with undo. Every edit comes through here, and has to be proved
// harmless.
import ./cascade { looks_same }
import ./contents { same_contents }
import ./sheets { Entry }

// `cursor` is where the edit that replaced this version was made.
type Version { items: Frozen<List<Entry>>, cursor: Size }

pub type History {
  pub readonly loaded: Frozen<List<Entry>>,
  pub readonly current: Frozen<List<Entry>>,
  past: List<Version> = [],
  future: List<Version> = [],
}
  // Whatever is done, undone or redone, every sample element looks as it did at the start.
  claim looks_same(@loaded.value, @current.value)
  claim every version in @past { looks_same(@loaded.value, version.items.value) }
  claim every version in @future { looks_same(@loaded.value, version.items.value) }

  // Nothing is ever lost, and nothing gets past a rule that isn't understood.
  claim same_contents(@loaded.value, @current.value)
  claim every version in @past { same_contents(@loaded.value, version.items.value) }
  claim every version in @future { same_contents(@loaded.value, version.items.value) }

  claim every method { identical(@loaded, old @loaded) }

pub fn History.new(take items: List<Entry>) -> History {
  loaded = Frozen.of(items)
  History { loaded, current: loaded }
}

pub fn History.record(edit self, take items: List<Entry>, cursor: Size) {
  proved require looks_same(@current.value, items) and same_contents(@current.value, items)

  @past.push(Version { items: @current, cursor })
  @future.clear()
  @current = Frozen.of(items)
}

// Returns where the cursor was before the edit, or none if there's nothing to undo.
pub fn History.undo(edit self, cursor: Size) -> Size? {
  version = try @past.pop()
  @future.push(Version { items: @current, cursor })
  @current = version.items
  version.cursor
}

pub fn History.redo(edit self, cursor: Size) -> Size? {
  version = try @future.pop()
  @past.push(Version { items: @current, cursor })
  @current = version.items
  version.cursor
}
