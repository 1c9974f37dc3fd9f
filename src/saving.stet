// Writes the tidied sheet, whole or not at all.
import io
import ./app { App }

type HoldsOtherWork {}

// Returns whether the sheet was saved. Unless `may_replace` is set, it asks first if the file holds
// anything but what was last loaded or saved.
pub fn save(edit state: App, path: Path, may_replace: Bool) -> Bool {
  state.dialog = none
  css = state.checked_css()
  io.update(path, contents => {
    is_other_work = contents is some(bytes) and bytes != state.saved_css.value.bytes
    if is_other_work and not may_replace { fail HoldsOtherWork {} }
    copy css.bytes
  }) catch e {
    match e {
      HoldsOtherWork(_) => state.dialog = :confirm_replace
      io.Error(error) => state.notice = :refused("Not saved: {error}")
    }

    return false
  }

  state.mark_saved(css)
  state.notice = :done("Saved {path.display()}.")
  true
}
