// What a reviser can do, for tests to draw from.
import ../app { App }

pub table Action | keys: Str              | may_reword: Bool | may_clear_marks: Bool {
  down           | "j"                    | false            | false
  down_two       | "jj"                   | false            | false
  up             | "k"                    | false            | false
  cross          | "\t"                   | false            | false
  page           | "\x1b[6~"              | false            | false
  page_back      | "\x1b[5~"              | false            | false
  next           | "n"                    | false            | false
  pick           | " "                    | false            | false
  pin            | "p"                    | false            | false
  break_up       | "b"                    | false            | false
  realign        | "r"                    | false            | false
  confirm        | "c"                    | false            | true
  accept         | "f"                    | false            | false
  extend         | "\r and so on\r"       | true             | false
  split          | "\r Take 5.\nPart 3\r" | true             | false
  add            | "aMore.\r"             | true             | false
  paragraph      | "oArticle 9\r"         | true             | false
  delete         | "d"                    | true             | false
  put_back       | "w"                    | true             | true
  undo           | "u"                    | true             | true
  redo           | "U"                    | true             | true
}

// A few actions, to get a test's texts into some state.
pub type Prelude = List<Action> where it.size <= 8

// Does what the action's keys do, without drawing the screen.
pub fn act(edit app: App, action: Action) {
  if action is :page | :page_back { app.viewport.fit(app.paired(), app.cursor, 80, 20) }
  match action {
    :down | :down_two => for _ in action.keys.chars { app.go_down() }
    :up => app.go_up()
    :cross => app.go_to_side(app.cursor.side.other())
    :page => app.turn_page(:forward)
    :page_back => app.turn_page(:backward)
    :next => app.go_to_outstanding(:forward)
    :pick => app.toggle_pick()
    :pin => if app.picks.is_empty() { app.toggle_pin() } else { app.pin_picks() }
    :break_up => app.break_up()
    :realign => app.realign()
    :confirm => app.confirm()
    :accept => app.toggle_acceptance()
    :extend | :split => app.start_editing()
    :add => app.start_adding(:sentence)
    :paragraph => app.start_adding(:paragraph)
    :delete => app.delete()
    :put_back => app.put_back()
    :undo => app.undo()
    :redo => app.redo()
  }

  // The first key opened the edit box, and the last accepts it.
  if edit app.draft is some(draft) { draft.text.add(action.keys[1..action.keys.size - 1]) }
  app.accept_draft()
}
