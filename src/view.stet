// What the screen shows, and what each key does.
import extra/term_ui as ui
import extra/tui { Style }
import ./app { App }

// This runs again after every key, so the texts may only change inside a handler.
pub fn show(edit app: App) {
  ui.intercept_keys(_ => {
    app.notice.clear()
    false
  })

  ui.row(style: Style { reverse: true, bold: true }, () => {
    ui.label("   {app.file_names.0}", width: :fill)
    ui.label("     {app.file_names.1}", width: :fill)
  })

  ui.with_size((columns, rows) => {
    app.viewport.fit(app.paired(), app.cursor, columns, rows)
    ui.canvas((edit frame) => app.viewport.draw(edit frame, app.paired(), app.cursor, app.picks))
  })

  if app.draft is not none { return draft_box(edit app) }

  ui.separator()
  ui.label(app.notice, style: Style { bold: true })
  ui.key_help()
  moving_keys(edit app)
  editing_keys(edit app)
  pairing_keys(edit app)
  if ui.is_pressed(:char('q'), help: "quit") { ui.quit() }
}

fn draft_box(edit app: App) {
  edit draft = app.draft else return
  file_name = if app.cursor.side is :left { app.file_names.0 } else { app.file_names.1 }
  title = match draft.addition {
    none => "Edit {file_name}"
    some(kind) => "Add a {kind.name} to {file_name}"
  }

  var is_accepted = false
  ui.panel(title, () => is_accepted = ui.text_input("draft", edit draft.text, max_rows: 6))
  ui.label("enter accept  esc cancel  ctrl-j new line", style: Style { dim: true })
  if is_accepted { app.accept_draft() }
  if ui.is_pressed(:escape) { app.draft = none }
}

fn editing_keys(edit app: App) {
  if ui.is_pressed(:enter, help: "edit") { app.start_editing() }
  if ui.is_pressed(:char('a')) { app.start_adding(:sentence) }
  if ui.is_pressed(:char('o')) { app.start_adding(:paragraph) }
  if ui.is_pressed(:char('d')) { app.delete() }
  if ui.is_pressed(:char('c'), help: "confirm") { app.confirm() }
  if ui.is_pressed(:char('u'), help: "undo") { app.undo() }
  if ui.is_pressed(:char('U')) { app.redo() }
}

fn pairing_keys(edit app: App) {
  if ui.is_pressed(:char(' ')) { app.toggle_pick() }
  if app.picks.is_empty() {
    if ui.is_pressed(:char('p'), help: "pin") { app.toggle_pin() }
  } else {
    if ui.is_pressed(:char('p'), help: "pin together") { app.pin_picks() }
    if ui.is_pressed(:escape, help: "unpick") { app.picks.clear() }
  }

  if ui.is_pressed(:char('b'), help: "break") { app.break_up() }
  if ui.is_pressed(:char('r'), help: "realign") { app.realign() }
}

fn moving_keys(edit app: App) {
  if ui.is_pressed(:down) or ui.is_pressed(:char('j')) { app.go_down() }
  if ui.is_pressed(:up) or ui.is_pressed(:char('k')) { app.go_up() }
  if ui.is_pressed(:left) or ui.is_pressed(:char('h')) { app.go_to_side(:left) }
  if ui.is_pressed(:right) or ui.is_pressed(:char('l')) { app.go_to_side(:right) }
  if ui.is_pressed(:tab) { app.go_to_side(app.cursor.side.other()) }
  if ui.is_pressed(:page_down) { app.turn_page(:forward) }
  if ui.is_pressed(:page_up) { app.turn_page(:backward) }
  if ui.is_pressed(:home) { app.go_to_pairing(0) }
  if ui.is_pressed(:end) { app.go_to_pairing(app.paired().pairings.size) }
}
