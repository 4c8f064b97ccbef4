// What the screen shows, and what each key does.
import ./tests/reviser { Reviser, end, page_down, page_up, share_a_row }

fn Reviser.highlights(edit self, keys: Str, text: Str) -> Bool {
  @session.send_keys(keys)
  ui.highlighted_text(@frame()).contains(text)
}

fn articles(word: Str, body: Str) -> Text {
  List.filled_by(60, n => "{word} {n + 1}\n\n{body}\n\n").join("")
}

test "partners start on the same row" {
  var reviser = Reviser.new()
  screen = reviser.press("")
  expect share_a_row(screen, "The Parties shall", "Les Parties se")
  expect share_a_row(screen, "Its debts remain.", "Ses dettes subsistent.")
}

test "the cursor visits each sentence, and crosses to its partner" {
  var reviser = Reviser.new()
  expect reviser.highlights("jj", "The Parties shall")
  expect reviser.highlights("\t", "Les Parties se")
  expect reviser.highlights("j", "Elles publient")
  expect reviser.highlights("hj", "Article 2")
  expect reviser.highlights("lk", "Elles publient")
}

test "both panes scroll together" {
  var reviser = Reviser.of(articles("Article", "It holds."), articles("Artikel", "Es gilt."))
  expect share_a_row(reviser.press("j".repeat(58)), "Article 30", "Artikel 30")
  expect share_a_row(reviser.press(end), "Article 60", "Artikel 60")
  screen = reviser.press(page_up)
  expect share_a_row(screen, "Article 53", "Artikel 53") and not screen.contains("Article 60")
}

test "a sentence that's taller than the screen can be read to its end" {
  var reviser = Reviser.of("First {"word ".repeat(200)}last.", "Court.")
  expect not reviser.press("").contains("last.")
  expect reviser.press(page_down).contains("last.")
  expect reviser.press("k").contains("First")
}

test "editing either side marks its partner, until the pair is confirmed" {
  var reviser = Reviser.new()
  expect share_a_row(reviser.press("{end}\r All of them.\r"), "Its debts remain.", "!  Ses dettes")
  expect reviser.press("kkl\r bis\r").contains("!  Article 2")
  expect reviser.marked() == [3, 5]
  expect not reviser.press("c").contains("!  Article 2") and reviser.marked() == [5]
}

test "undoing an edit takes away its mark, and redoing it brings that back" {
  var reviser = Reviser.new()
  before = reviser.text()
  expect reviser.press("jd").contains("(deleted) The catch")
  _ = reviser.press("\r\x15No catch.\ruu")
  expect reviser.marked() == [] and reviser.text() == before
  expect reviser.press("u").contains("nothing to undo")
  expect reviser.press("U").contains("!  Les captures")
}

test "undoing a later edit leaves the mark of an earlier one, and so does undoing a confirmation" {
  var reviser = Reviser.new()
  _ = reviser.press("\r bis\r\r ter\r{each("u", "cu")}")
  expect reviser.marked() == [0]
}

test "a draft that's canceled or left alone changes nothing" {
  var reviser = Reviser.of("The Parties\nshall meet.", "Elles se voient.")
  _ = reviser.press(each("\r\r", "\rqdc\x1b", "a \r"))
  expect reviser.app.history.now.number == 0
    and reviser.app.draft is none
    and not reviser.session.has_quit()
}

test "two empty texts can be typed into" {
  var reviser = Reviser.of("", "")
  expect share_a_row(reviser.press("jkdcfu{page_down}\rYes.\rl\rOui.\r"), "Yes.", "Oui.")
}

test "a pin is shown, and the cursor stays on its sentence through a break and a realigning" {
  var reviser = Reviser.new()
  expect share_a_row(reviser.press("p"), "Article 1", "═══")
  expect reviser.highlights("ljjjb", "Elles publient")
  expect share_a_row(reviser.press(""), "(no partner)", "Elles publient")
  expect reviser.highlights("r", "Elles publient")
    and not reviser.press("").contains("(no partner)")
  expect reviser.press("r").contains("changed nothing")
}

test "Space picks sentences for p to pin together" {
  var reviser = Reviser.new()
  expect reviser.press("{end} ").contains("+Its debts")
  expect share_a_row(reviser.press("lk p"), "Its debts remain.", "═─#─═   Une Partie")
  expect reviser.press("kk jjjj p").contains("would cross")
  expect not reviser.press("\x1b").contains("+")
}

test "n and N go round the outstanding passages, which the status line counts" {
  var reviser = Reviser.new()
  expect reviser.press("n").contains("Nothing is outstanding")
  expect share_a_row(reviser.press("jd{end}b\x1b[H"), "Pairing 1 of 7", "3 outstanding")
  expect reviser.press("n").contains("Pairing 2 of")
  expect reviser.press("nc").contains("Pin it if")
  expect reviser.press("nn").contains("Pairing 2 of")
    and reviser.press("N").contains("Pairing 7 of")
}

test "the earlier wording is shown beside the partner that has to follow it" {
  var reviser = Reviser.new()
  screen = reviser.press("{end}\r\x15Its debts lapse.\rl")
  expect screen.contains("Was") and screen.contains("Its debts remain.")
}

test "the lost words at the end of a long sentence are shown" {
  var reviser = Reviser.of("It covers {"ships and ".repeat(50)}rafts.", "Il vise tout.")
  expect reviser.press("\r\x17boats.\r").contains("and rafts")
}

test "? explains the keys" {
  var reviser = Reviser.new()
  expect reviser.press("?").contains("realign around the pins")
  expect share_a_row(reviser.press(""), "f ", "accept")
    and reviser.press("").contains("─#─ figures differ")
  expect share_a_row(reviser.press(""), "w ", "old wording")
    and reviser.press("").contains("+ picked")
  expect not reviser.press("d\x1b").contains("realign around the pins") and reviser.marked() == []
}
