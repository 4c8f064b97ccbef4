// What the screen shows, and what each key does.
import diff
import unicode
import extra/term_ui as ui
import extra/tui { Run, Style }
import ./acceptances { accepts_nothing }
import ./app { App }
import ./marks { keeps_marks }
import ./outstanding
import ./pairing { Side }
import ./panes { Viewport }
import ./prose

const help_text = """
  ↑ ↓ j k      next or previous sentence    PgUp PgDn Home End  scroll
  ← → h l Tab  other text                   n N  next, previous outstanding

  Enter  edit, or write a missing partner   c    confirm this pair
  a o    add a sentence, a paragraph        u U  undo, redo
  d      delete the sentence                s q  save, quit
  w      put back the sentence's old wording
  f      accept different figures, or withdraw that

  p      pin or unpin this pairing          b    break this pairing
  Space  pick sentences for p to pin        r    realign around the pins

  ─── paired    ═══ pinned    ─!─ to review    ─?─ no partner
  ─#─ figures differ          ═─#─═ the same, and pinned
  * changed     ! marked for review            + picked
  """

pub type SaveRequest = save | save_and_quit | overwrite | save_copies

// This runs again after every key, so the texts may only change inside a handler. Saving is
// left to the caller, which gets one request for each key that asks for it.
pub fn show(edit app: App, has_saved_pairings: Bool) -> SaveRequest? {
  // No key but c, w, u or U can clear a mark.
  claim App.confirm called
    or App.put_back called
    or App.undo called
    or App.redo called
    or keeps_marks(old app.history.now.paired.pairings, app.history.now.paired.pairings)
  claim before App.confirm(_) { was_pressed('c') }
  claim before App.put_back(_) { was_pressed('w') }
  claim before App.undo(_) { was_pressed('u') }
  claim before App.redo(_) { was_pressed('U') }

  // No key but f, u or U can accept figures.
  claim App.toggle_acceptance called
    or App.undo called
    or App.redo called
    or accepts_nothing(old app.history.now.paired.pairings, app.history.now.paired.pairings)
  claim before App.toggle_acceptance(_) { was_pressed('f') }

  // And no key but O overwrites someone else's work.
  claim if result is some(:overwrite) {
    any ui.is_pressed(key, _, _) returned pressed { pressed and key == :char('O') }
  }

  // While the question about the folder stands, no key saves or leaves anything to be saved, and
  // none but G goes on.
  claim if old app.dialog == :other_texts {
    result is none and app.history == old app.history and app.saved_number == old app.saved_number
  }

  claim if old app.dialog == :other_texts and app.dialog != :other_texts {
    any ui.is_pressed(key, _, _) returned pressed { pressed and key == :char('G') }
  }

  if app.dialog == :other_texts {
    other_texts_dialog(edit app)
    return none
  }

  ui.intercept_keys(_ => {
    app.notice.clear()
    false
  })

  title_bar(app)
  ui.with_size((columns, rows) => {
    app.viewport.fit(app.paired(), app.cursor, columns, rows)
    ui.canvas((edit frame) => app.viewport.draw(edit frame, app.paired(), app.cursor, app.picks))
  })

  earlier_wording(app)
  unmatched_figures(app)
  if app.draft is not none {
    draft_box(edit app)
    return none
  }

  status_line(app)
  ui.key_help()
  moving_keys(edit app)
  editing_keys(edit app)
  pairing_keys(edit app)
  if ui.is_pressed(:char('?'), help: "keys") { app.dialog = :help }
  if ui.is_pressed(:char('s'), help: "save") { return :save }
  if ui.is_pressed(:char('q'), help: "quit") {
    if app.has_unsaved_changes() or not has_saved_pairings {
      app.dialog = :unsaved
    } else {
      ui.quit()
    }
  }

  if app.has_unsaved_changes() and ui.is_pressed(:char('c'), mods: :ctrl) { app.dialog = :unsaved }

  match try app.dialog {
    :help => {
      help_dialog(edit app)
      none
    }
    :unsaved => unsaved_dialog(edit app, has_saved_pairings)
    :conflict(names) => conflict_dialog(edit app, names)
    :other_texts => none  // That one is drawn above, in place of the editor.
  }
}

spec fn was_pressed(letter: Char) -> Bool {
  last ui.is_pressed(key, mods, _) returned true and key == :char(letter) and mods == :plain
}

fn title_bar(app: App) {
  ui.canvas(height: :fixed(1), (edit frame) => {
    layout = Viewport { columns: frame.columns }
    style = Style { reverse: true, bold: true }
    frame.put(0, 0, " ".repeat(frame.columns), style)
    for side in Side.all {
      fitted = unicode.truncate_start(app.file_name(side), layout.text_width())
      frame.put(layout.text_start(side), 0, fitted, style)
    }
  })
}

// Shows what the changed sentences of this pairing used to say, with the lost words underlined.
fn earlier_wording(app: App) {
  pair = app.paired().pairings.get(app.cursor.at) else return
  var runs = List<Run>()
  for sentence in pair.left + pair.right {
    agreed = sentence.agreed else continue
    if agreed.is_empty() or sentence.is_deleted() { continue }
    if not runs.is_empty() { runs.push(Run { text: "\n" }) }

    for part in diff.words(prose.wording(agreed), prose.wording(sentence.text)) {
      lost = Style { color: :red, underline: true }
      if part.kind is :removed { runs.push(Run { text: part.text, style: lost }) }
      if part.kind is :same { runs.push(Run { text: abridged(part.text) }) }
    }
  }

  if not runs.is_empty() {
    ui.panel("Was", height: :at_most(6), () => ui.styled_text(runs))
  }
}

// Leaves out the middle of a long run of unchanged words, so that the changes fit in the panel.
fn abridged(text: Str) -> Text {
  context = 40
  if unicode.display_width(text) <= 2 * context { return text }
  unicode.truncate(text, context) + unicode.truncate_start(text, context, "")
}

// Each side gets about four rows at most, so that the other side and the panes are still shown.
fn unmatched_figures(app: App) {
  pair = app.paired().pairings.get(app.cursor.at) else return
  line = outstanding.figures_line(pair) else return
  ui.with_size(height: :fit, (columns, _) => {
    sides = line.split_text(" | ").map(side => unicode.truncate(side, 4 * columns))
    ui.text(sides.join(" | "), style: Style { color: panes.figure_color(pair) })
  })
}

fn status_line(app: App) {
  pairings = app.paired().pairings
  count = pairings.count(pair => outstanding.is_outstanding(pair))
  ui.row(style: Style { reverse: true }, () => {
    if not app.notice.is_empty() { return ui.text(app.notice, width: :fill) }
    ui.label("Pairing {min(app.cursor.at + 1, pairings.size)} of {pairings.size}", width: :fill)
    ui.label("{if app.has_unsaved_changes() { "unsaved, " } else { "" }}{count} outstanding")
  })
}

fn help_dialog(edit app: App) {
  ui.dialog("help", "Keys (Esc closes this)", width: :fit, () => {
    for line in help_text.lines() { ui.label(line) }
    if ui.is_pressed(:escape) or ui.is_pressed(:char('?')) or ui.is_pressed(:char('q')) {
      app.dialog = none
    }
  })
}

fn other_texts_dialog(edit app: App) {
  ui.dialog("other texts", "Open these texts anyway?", width: :fixed(64), gap: 1, () => {
    ui.text(
      "This review folder may belong to other texts, since few or none of its sentences are in these."
    )
    ui.text("If you go on, a save will replace its record of them.")
    if ui.is_pressed(:char('G'), help: "go on") { app.dialog = none }
    if ui.is_pressed(:char('q'), help: "leave") or ui.is_pressed(:escape) { ui.quit() }
    ui.key_help()
  })
}

fn unsaved_dialog(edit app: App, has_saved_pairings: Bool) -> SaveRequest? {
  var request: SaveRequest? = none
  ui.dialog("unsaved", "Save before quitting?", width: :fixed(60), () => {
    if not has_saved_pairings {
      ui.text("Changes made elsewhere are only found after a save.")
    }

    if ui.is_pressed(:char('s'), help: "save and quit") { request = :save_and_quit }

    leaving = if app.has_unsaved_changes() { "discard changes" } else { "quit without saving" }
    if ui.is_pressed(:char('D'), help: leaving) { ui.quit() }
    if ui.is_pressed(:escape, help: "go back") or request is not none { app.dialog = none }
    ui.key_help()
  })

  request
}

fn conflict_dialog(edit app: App, names: Str) -> SaveRequest? {
  var request: SaveRequest? = none
  ui.dialog("conflict", "Not saved", width: :fixed(64), gap: 1, () => {
    ui.text("Someone else has changed {names} in the meantime.")
    if ui.is_pressed(:char('k'), help: "keep mine as copies") { request = :save_copies }
    if ui.is_pressed(:char('O'), help: "overwrite theirs") { request = :overwrite }

    if ui.is_pressed(:escape, help: "go back") or request is not none { app.dialog = none }
    ui.key_help()
  })

  request
}

fn draft_box(edit app: App) {
  file_name = Text(app.file_name(app.cursor.side))
  edit draft = app.draft else return
  title = match draft.addition {
    none => "Edit {file_name}"
    some(kind) => "Add a {kind.name} to {file_name}"
  }

  var is_accepted = false
  ui.panel(title, () => is_accepted = ui.text_input("draft", edit draft.text, max_rows: 6))
  ui.label("enter accept  esc cancel  ctrl-j new line", style: Style { dim: true })
  if is_accepted { app.accept_draft() }
  if ui.is_pressed(:escape) or ui.is_pressed(:char('c'), mods: :ctrl) { app.draft = none }
}

fn editing_keys(edit app: App) {
  if ui.is_pressed(:enter, help: "edit") { app.start_editing() }
  if ui.is_pressed(:char('a')) { app.start_adding(:sentence) }
  if ui.is_pressed(:char('o')) { app.start_adding(:paragraph) }
  if ui.is_pressed(:char('d')) { app.delete() }
  if ui.is_pressed(:char('w')) { app.put_back() }
  if ui.is_pressed(:char('c'), help: "confirm") { app.confirm() }
  if ui.is_pressed(:char('f')) { app.toggle_acceptance() }
  if ui.is_pressed(:char('u')) { app.undo() }
  if ui.is_pressed(:char('U')) { app.redo() }
}

fn pairing_keys(edit app: App) {
  if ui.is_pressed(:char(' ')) { app.toggle_pick() }
  if app.picks.is_empty() {
    if ui.is_pressed(:char('p'), help: "pin") { app.toggle_pin() }
  } else {
    if ui.is_pressed(:char('p'), help: "pin together") { app.pin_picks() }
    if ui.is_pressed(:escape, help: "unpick") { app.picks.clear() }
  }

  if ui.is_pressed(:char('b'), help: "break") { app.break_up() }
  if ui.is_pressed(:char('r'), help: "realign") { app.realign() }
}

fn moving_keys(edit app: App) {
  if ui.is_pressed(:down) or ui.is_pressed(:char('j')) { app.go_down() }
  if ui.is_pressed(:up) or ui.is_pressed(:char('k')) { app.go_up() }
  if ui.is_pressed(:left) or ui.is_pressed(:char('h')) { app.go_to_side(:left) }
  if ui.is_pressed(:right) or ui.is_pressed(:char('l')) { app.go_to_side(:right) }
  if ui.is_pressed(:tab) { app.go_to_side(app.cursor.side.other()) }
  if ui.is_pressed(:page_down) { app.turn_page(:forward) }
  if ui.is_pressed(:page_up) { app.turn_page(:backward) }
  if ui.is_pressed(:char('n'), help: "next") { app.go_to_outstanding(:forward) }
  if ui.is_pressed(:char('N')) { app.go_to_outstanding(:backward) }
  if ui.is_pressed(:home) { app.go_to_pairing(0) }
  if ui.is_pressed(:end) { app.go_to_pairing(app.paired().pairings.size) }
}
