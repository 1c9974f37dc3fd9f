// Writes the tidied sheet, whole or not at all.
import io
import ./app { App }
import ./sheets

type HoldsOtherWork {}

// Returns whether the sheet was saved. Unless `may_replace` is set, it asks first if the file holds
// anything but what was last loaded or saved.
pub fn save(edit state: App, path: Path, may_replace: Bool) -> Bool {
  proved require not may_replace or state.dialog is some(:confirm_replace)
  claim never uses files except [io.update]
  claim io.update.calls.size <= 1
  claim before io.update(written, _, _, _) { written == path }

  // The sheet only counts as saved once it has been written.
  claim result == (io.update returned _)
  claim state.has_unsaved_work == (old state.has_unsaved_work and not result)

  state.dialog = none
  css = state.checked_css()

  // What's written reads back as the sheet on the screen.
  prove sheets.reads_as(css, state.items(), state.page.value)

  io.update(path, contents => {
    claim if succeeds {
      may_replace or contents is none or contents == state.saved_css.value.bytes
    }

    claim if succeeds { result == css.bytes }

    is_other_work = contents is some(bytes) and bytes != state.saved_css.value.bytes
    if is_other_work and not may_replace { fail HoldsOtherWork {} }
    copy css.bytes
  }) catch e {
    match e {
      HoldsOtherWork(_) => state.dialog = :confirm_replace
      io.Error(error) => state.notice = :refused("Not saved: {error}")
    }

    return false
  }

  state.mark_saved(css)
  state.notice = :done("Saved {path.display()}.")
  true
}
