// What the screen shows, and what each key does.
import extra/term_ui as ui
import ./app { App }

pub fn show(edit app: App) {
  ui.panel("Loaded", height: :fill, () => {
    ui.label(app.work.tree.subjects.size.with_noun("subject"))
    ui.label(app.work.shoots.size.with_noun("shoot"))
  })

  if ui.is_pressed(:char('q'), help: "quit") { ui.quit() }
  ui.key_help()
}
