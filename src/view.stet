// What the screen shows, and what each key does.
import extra/term_ui as ui
import extra/tui { Style }
import ./app { App }

// This runs again after every key, so the texts may only change inside a handler.
pub fn show(edit app: App) {
  ui.row(style: Style { reverse: true, bold: true }, () => {
    ui.label("  {app.file_names.0}", width: :fill)
    ui.label("    {app.file_names.1}", width: :fill)
  })

  ui.with_size((columns, rows) => {
    app.viewport.fit(app.paired, app.cursor, columns, rows)
    ui.canvas((edit frame) => app.viewport.draw(edit frame, app.paired, app.cursor))
  })

  ui.separator()
  ui.key_help()

  moving_keys(edit app)
  if ui.is_pressed(:char('q'), help: "quit") { ui.quit() }
}

fn moving_keys(edit app: App) {
  if ui.is_pressed(:down) or ui.is_pressed(:char('j')) { app.go_down() }
  if ui.is_pressed(:up) or ui.is_pressed(:char('k')) { app.go_up() }
  if ui.is_pressed(:left) or ui.is_pressed(:char('h')) { app.go_to_side(:left) }
  if ui.is_pressed(:right) or ui.is_pressed(:char('l')) { app.go_to_side(:right) }
  if ui.is_pressed(:tab) { app.go_to_side(app.cursor.side.other()) }
  if ui.is_pressed(:page_down) { app.turn_page(:forward) }
  if ui.is_pressed(:page_up) { app.turn_page(:backward) }
  if ui.is_pressed(:home) { app.go_to_pairing(0) }
  if ui.is_pressed(:end) { app.go_to_pairing(app.paired.pairings.size) }
}
