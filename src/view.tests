// A Session runs the view with no terminal.
import ./alignment { Alignment }
import ./samples { english, french }

const page_up = "\x1b[5~"
const page_down = "\x1b[6~"
const end = "\x1b[F"

data Desk { app: App, session: ui.Session }

fn Desk.with_texts(left: Str, right: Str, size: (Int, Int) = (80, 24)) -> Desk {
  var desk = Desk {
    app: App.new(Alignment.of(left, right), ("en.txt", "fr.txt")),
    session: ui.Session.new(size),
  }

  _ = desk.frame()
  desk
}

fn Desk.new() -> Desk { Desk.with_texts(english, french) }

fn Desk.frame(edit self) -> tui.Frame {
  @session.render((edit provider) => with ui.View = edit provider { show(edit @app) })
}

// Types the keys, and returns the text on the screen.
fn Desk.press(edit self, keys: Str) -> Text {
  @session.send_keys(keys)
  @frame().text()
}

fn Desk.highlights(edit self, keys: Str, text: Str) -> Bool {
  @session.send_keys(keys)
  ui.highlighted_text(@frame()).contains(text)
}

fn share_a_row(screen: Str, left: Str, right: Str) -> Bool {
  screen.lines().any(line => line.contains(left) and line.contains(right))
}

fn articles(word: Str, body: Str) -> Text {
  List.filled_by(60, n => "{word} {n + 1}\n\n{body}\n\n").join("")
}

test "partners start on the same row" {
  var desk = Desk.new()
  screen = desk.press("")
  expect share_a_row(screen, "The Parties shall", "Les Parties se")
  expect share_a_row(screen, "Its debts remain.", "Ses dettes subsistent.")
}

test "the cursor visits each sentence, and crosses to its partner" {
  var desk = Desk.new()
  expect desk.highlights("jj", "The Parties shall")
  expect desk.highlights("\t", "Les Parties se")
  expect desk.highlights("j", "Elles publient")
  expect desk.highlights("hj", "Article 2")
  expect desk.highlights("lk", "Elles publient")
}

test "both panes scroll together" {
  var desk = Desk.with_texts(articles("Article", "It holds."), articles("Artikel", "Es gilt."))
  expect share_a_row(desk.press("j".repeat(58)), "Article 30", "Artikel 30")
  expect share_a_row(desk.press(end), "Article 60", "Artikel 60")
  screen = desk.press(page_up)
  expect share_a_row(screen, "Article 53", "Artikel 53") and not screen.contains("Article 60")
}

test "a sentence that's taller than the screen can be read to its end" {
  var desk = Desk.with_texts("First {"word ".repeat(200)}last.", "Court.")
  expect not desk.press("").contains("last.")
  expect desk.press(page_down).contains("last.")
  expect desk.press("k").contains("First")
}
