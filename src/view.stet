// What the screen shows, and what each key does.
import extra/term_ui as ui
import ./app { App }

pub fn show(edit app: App) {
  ui.row(height: :fill, gap: 3, () => {
    ui.text(app.left, width: :fill)
    ui.text(app.right, width: :fill)
  })

  if ui.is_pressed(:char('q'), help: "quit") { ui.quit() }
  ui.key_help()
}
