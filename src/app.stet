// The outliner's state and what each command does to it. Nothing here draws or touches a file.
import ./history { History }
import ./outline { Outline }
import ./reach { Reach }
import ./sheets { Entry, Margins, Sheet }

pub type App {
  pub readonly page: Frozen<Outline>,
  pub readonly cursor: Size = 0,  // a position among the items
  pub readonly reach: Reach,      // of the item at the cursor
  pub sample: Size = 0,           // the selected element
  margins: Margins,
  history: History,
}

pub fn App.new(take sheet: Sheet, take page: Outline) -> App {
  require not sheet.items.is_empty()

  Sheet { items, margins } = take sheet
  var app = App {
    page: Frozen.of(page),
    reach: reach.measure(items, 0),
    margins,
    history: History.new(items),
  }

  app.select(0)
  app
}

pub fn App.items(self) -> [Entry] { @history.current.value }

// Moves the cursor, and selects an element that limits the item there.
pub fn App.select(edit self, position: Size) {
  @cursor = position
  @reach = reach.measure(@items(), position)
  if @threatened_elements().first() is some(element) { @sample = element }
}

// The elements that would change just beyond the reach, below it and then above it.
pub fn App.threatened_elements(self) -> List<Int> {
  [@reach.below, @reach.above].filter_map(blocker => {
    if blocker?.stop is some(:change(change)) { change.element } else { none }
  })
}
