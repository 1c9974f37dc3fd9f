// What the screen shows, and what each key does.
import extra/term_ui as ui
import ./outline { Outline }

pub fn show(page: Outline) {
  ui.panel("Sample elements", () => ui.scroll_list("samples", page.elements.size, at => {
    element = page.elements[at]
    ui.label("  ".repeat(element.depth) + element.name.text())
  }))

  if ui.is_pressed(:char('q'), help: "quit") { ui.quit() }
  ui.key_help()
}
