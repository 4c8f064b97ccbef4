// A reviser at work in the editor, with no terminal and no files. machine.tests has those.
import extra/term_ui as ui
import extra/tui
import ../alignment { Alignment }
import ../app { App, Draft }
import ../navigation
import ../outstanding
import ../saved { Resumed }
import ../view
import ./samples { english, french }

// What the next run finds after a save. If there's a `left`, another program has put that in the
// left text meanwhile.
pub fn reopened(paired: Alignment, left: Str? = none) -> Resumed {
  saved.resume(saved.encode(paired), left else paired.text(:left), paired.text(:right))
}

pub data Reviser { app: App, session: ui.Session }

pub fn Reviser.new() -> Reviser { Reviser.of(english, french) }

pub fn Reviser.of(left: Str, right: Str, size: (Int, Int) = (80, 24)) -> Reviser {
  Reviser.starting_with(Alignment.of(left, right), size)
}

pub fn Reviser.starting_with(paired: Alignment, size: (Int, Int) = (80, 24)) -> Reviser {
  var reviser = Reviser {
    app: App.new(paired, ("en.txt", "fr.txt")),
    session: ui.Session.new(size),
  }

  _ = reviser.frame()
  reviser
}

// Saves, quits and starts again, as `reopened` does.
pub fn Reviser.reopen(edit self, left: Str? = none) {
  self = Reviser.starting_with(reopened(@app.paired(), left).paired)
}

pub fn Reviser.frame(edit self) -> tui.Frame {
  @session.render((edit provider) => with ui.View = edit provider {
    _ = view.show(edit @app, has_saved_pairings: true)
  })
}

// Types the keys, and returns the text on the screen.
pub fn Reviser.press(edit self, keys: Str) -> Text {
  @session.send_keys(keys)
  @frame().text()
}

pub const page_up = "\x1b[5~"
pub const page_down = "\x1b[6~"
pub const end = "\x1b[F"

// The keys that put this in place of the sentence at the cursor.
pub fn writing(sentence: Str) -> Text { "\r\x15{sentence}\r" }

pub fn share_a_row(screen: Str, left: Str, right: Str) -> Bool {
  screen.lines().any(line => line.contains(left) and line.contains(right))
}

pub fn Reviser.outstanding(self) -> List<Size> { outstanding.positions(@app.paired()) }

// The positions of the pairings that are to be reviewed.
pub fn Reviser.marked(self) -> List<Int> {
  pairings = @app.paired().pairings
  List.filled_by(pairings.size, at => at).filter(at => pairings[at].needs_review())
}

// The rest work on the left text without keys, so they can type anything. Its sentences are
// numbered from 0, counting deleted ones.
pub fn Reviser.text(self) -> Text { @app.paired().text(:left) }

pub fn Reviser.go_to(edit self, number: Size) {
  @app.go_to(navigation.place_of(@app.paired(), :left, number))
}

pub fn Reviser.delete(edit self, number: Size) {
  @go_to(number)
  @app.delete()
}

pub fn Reviser.put_back(edit self, number: Size) {
  @go_to(number)
  @app.put_back()
}

pub fn Reviser.write(edit self, number: Size, text: Str) {
  @go_to(number)
  @enter(Draft { text })
}

pub fn Reviser.enter(edit self, draft: Draft) {
  @app.draft = draft
  @app.accept_draft()
}
