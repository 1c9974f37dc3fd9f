// Runs the view with no terminal and a fake disk. The other files in this folder each test one
// subject with it, by pressing keys and reading what's shown or saved.
import system { FakeDisk, FakeLog }
import extra/term_ui as ui
import ../app { App }
import ../helpers { sample_page, titles }
import ../outline
import ../sheets
import ../view

pub const down = "\x1b[B"
pub const end_key = "\x1b[F"
pub const escape = "\x1b[27u"  // This is its long form, which can't run into the next key.
pub const ctrl_c = "\x03"

// The keys that generated sessions choose from. Some are repeated to make them likelier.
pub const any_keys = "jjkJK[]gnrxmm\r\r\r zuU?\tsyhafvoO\x1b"

const tour = """
  /* == Text == */
  .note \{ color: gray }
  h1 \{ margin: 0 }
  /* == Alerts == */
  .warning \{ color: red }
  .note \{ margin: 0 }
  a[href] \{ color: blue }
  table \{ margin: 0 }
  """

pub const tour_order = "Text | .note | h1 | Alerts | .warning | .note | a[href] | table"

pub const note_page = "body\n  p.note\n  a"

pub const two_rules = "p \{ top: 0 }\nh1 \{ left: 0 }\n"
pub const turned_around = "h1 \{ left: 0 }\np \{ top: 0 }\n"

pub data Screen { state: App, session: ui.Session, disk: FakeDisk }

// Loads the sheet from site.css.
pub fn open(sheet: Str = tour, samples: Str = sample_page, columns: Size = 80) -> Screen {
  page = outline.parse(samples)
  var screen = Screen {
    state: App.new(sheets.parse(sheet, page), page),
    session: ui.Session.new((columns, 24)),
    disk: FakeDisk.new(),
  }

  screen.write_file(sheet)
  screen
}

// Opens these rules on a page with a menu, and a screen that's wide enough for its long paths.
pub fn open_menu(rules: [Str]) -> Screen {
  open(rules.join("\n"), "body\n  ul#nav.menu\n    li\n      a.more\n  p.note", columns: 140)
}

// Returns the text on the screen after these keys.
pub fn Screen.press(edit self, keys: Str) -> Text {
  @session.send_keys(keys)
  with Fs, Disk, FileInfo, FileControl = edit @disk, Log = FakeLog.new() {
    @session
      .render((edit provider) => with ui.View = edit provider {
        view.show(edit @state, "site.css")
      })
      .text()
  }
}

pub fn Screen.last_row(edit self, keys: Str) -> Text {
  (@press(keys).lines().last() else panic("the screen has rows")).trim()
}

// Presses these keys and then s, and returns what was saved.
pub fn Screen.save(edit self, keys: Str = "") -> Text {
  expect @last_row("{keys}s") == "Saved site.css."
  @file() else panic("it was saved")
}

pub fn Screen.file(self) -> Text? { @disk.files.get("site.css")?.utf8_lossy() }

pub fn Screen.write_file(edit self, text: Str) { @disk.files["site.css"] = copy text.bytes }

// These two start afresh from the tour.
pub fn screen_after(keys: Str) -> Text { open().press(keys) }

pub fn order_after(keys: Str) -> Text {
  var screen = open()
  _ = screen.press(keys)
  titles(screen.state.items())
}
