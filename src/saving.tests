import sim
import system { FakeDisk, FakeLog }
import tasks
import ./helpers { sample_page }
import ./outline
import ./sheets

const loaded = "p \{ top: 0 }\nh1 \{ left: 0 }\nmain \{}\n"

// The sheet after its first or its second rule has moved down.
const tidied = [
  "h1 \{ left: 0 }\np \{ top: 0 }\nmain \{}\n",
  "p \{ top: 0 }\nmain \{}\nh1 \{ left: 0 }\n",
]

fn disk_with_sheet() -> FakeDisk {
  var disk = FakeDisk.new()
  disk.files["site.css"] = copy loaded.bytes
  disk
}

with Fs, Disk, FileInfo, FileControl = disk_with_sheet(), Log = FakeLog.new()

fn after_moving(rule: Size) -> App {
  page = outline.parse(sample_page)
  var state = App.new(sheets.parse(loaded, page), page)
  state.select(rule)
  state.move(:down, :one_step)
  state
}

fn on_disk() -> Text? { Fs.files.get("site.css")?.utf8_lossy() }

test "of two sessions that save at once, one is saved and the other is asked" {
  simulate(only: [], () => {
    outcomes = tasks.map_index(2, rule => {
      var state = after_moving(rule)
      (save(edit state, "site.css", may_replace: false), state.dialog is some(:confirm_replace))
    })

    winner = if outcomes[0].0 { 0 } else { 1 }
    expect outcomes[winner] == (true, false) and outcomes[1 - winner] == (false, true)
    expect on_disk() == tidied[winner]
  })
}

test "whatever fails, the file is the old sheet or the new one, and the new one if it's called saved" {
  var state = after_moving(0)
  simulate(() => { _ = save(edit state, "site.css", may_replace: false) })
  Disk.restart(Sim.below(9))
  expect on_disk() == tidied[0] or (on_disk() == loaded and state.has_unsaved_work)
}

test "a crash while saving leaves the old sheet or the new one" {
  always(
    () => on_disk() == loaded or on_disk() == tidied[0],
    () => {
      simulate(() => sim.with_crashes(() => {
        var state = after_moving(0)
        _ = save(edit state, "site.css", may_replace: false)
      }))

      Disk.restart(Sim.below(9))
    },
  )
}
