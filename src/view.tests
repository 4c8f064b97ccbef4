import random
import ./alignment { Alignment, Place }
import ./figures { Tally }
import ./pairing { Pairing, Sentence }
import ./tests/samples { english, french, outline }
import ./saved
import ./tests/reviser { Reviser, end, page_down, page_up, reopened, share_a_row, writing }

fn Reviser.highlights(edit self, keys: Str, text: Str) -> Bool {
  @session.send_keys(keys)
  ui.highlighted_text(@frame()).contains(text)
}

fn articles(word: Str, body: Str) -> Text {
  List.filled_by(60, n => "{word} {n + 1}\n\n{body}\n\n").join("")
}

test "partners start on the same row" {
  var reviser = Reviser.new()
  screen = reviser.press("")
  expect share_a_row(screen, "The Parties shall", "Les Parties se")
  expect share_a_row(screen, "Its debts remain.", "Ses dettes subsistent.")
}

test "the cursor visits each sentence, and crosses to its partner" {
  var reviser = Reviser.new()
  expect reviser.highlights("jj", "The Parties shall")
  expect reviser.highlights("\t", "Les Parties se")
  expect reviser.highlights("j", "Elles publient")
  expect reviser.highlights("hj", "Article 2")
  expect reviser.highlights("lk", "Elles publient")
}

test "both panes scroll together" {
  var reviser = Reviser.of(articles("Article", "It holds."), articles("Artikel", "Es gilt."))
  expect share_a_row(reviser.press("j".repeat(58)), "Article 30", "Artikel 30")
  expect share_a_row(reviser.press(end), "Article 60", "Artikel 60")
  screen = reviser.press(page_up)
  expect share_a_row(screen, "Article 53", "Artikel 53") and not screen.contains("Article 60")
}

test "a sentence that's taller than the screen can be read to its end" {
  var reviser = Reviser.of("First {"word ".repeat(200)}last.", "Court.")
  expect not reviser.press("").contains("last.")
  expect reviser.press(page_down).contains("last.")
  expect reviser.press("k").contains("First")
}

test "editing either side marks its partner, until the pair is confirmed" {
  var reviser = Reviser.new()
  expect share_a_row(reviser.press("{end}\r All of them.\r"), "Its debts remain.", "!  Ses dettes")
  expect reviser.press("kkl\r bis\r").contains("!  Article 2")
  expect reviser.marked() == [3, 5]
  expect not reviser.press("c").contains("!  Article 2") and reviser.marked() == [5]
}

test "undoing an edit takes away its mark, and redoing it brings that back" {
  var reviser = Reviser.new()
  before = reviser.text()
  expect reviser.press("jd").contains("(deleted) The catch")
  _ = reviser.press("\r\x15No catch.\ruu")
  expect reviser.marked() == [] and reviser.text() == before
  expect reviser.press("u").contains("nothing to undo")
  expect reviser.press("U").contains("!  Les captures")
}

test "undoing a later edit leaves the mark of an earlier one, and so does undoing a confirmation" {
  var reviser = Reviser.new()
  _ = reviser.press("\r bis\r\r ter\r{each("u", "cu")}")
  expect reviser.marked() == [0]
}

test "a draft that's canceled or left alone changes nothing" {
  var reviser = Reviser.of("The Parties\nshall meet.", "Elles se voient.")
  _ = reviser.press(each("\r\r", "\rqdc\x1b", "a \r"))
  expect reviser.app.history.now.number == 0
    and reviser.app.draft is none
    and not reviser.session.has_quit()
}

test "two empty texts can be typed into" {
  var reviser = Reviser.of("", "")
  expect share_a_row(reviser.press("jkdcfu{page_down}\rYes.\rl\rOui.\r"), "Yes.", "Oui.")
}

test "a pin is shown, and the cursor stays on its sentence through a break and a realigning" {
  var reviser = Reviser.new()
  expect share_a_row(reviser.press("p"), "Article 1", "═══")
  expect reviser.highlights("ljjjb", "Elles publient")
  expect share_a_row(reviser.press(""), "(no partner)", "Elles publient")
  expect reviser.highlights("r", "Elles publient")
    and not reviser.press("").contains("(no partner)")
  expect reviser.press("r").contains("changed nothing")
}

test "Space picks sentences for p to pin together" {
  var reviser = Reviser.new()
  expect reviser.press("{end} ").contains("+Its debts")
  expect share_a_row(reviser.press("lk p"), "Its debts remain.", "═─#─═   Une Partie")
  expect reviser.press("kk jjjj p").contains("would cross")
  expect not reviser.press("\x1b").contains("+")
}

test "n and N go round the outstanding passages, which the status line counts" {
  var reviser = Reviser.new()
  expect reviser.press("n").contains("Nothing is outstanding")
  expect share_a_row(reviser.press("jd{end}b\x1b[H"), "Pairing 1 of 7", "3 outstanding")
  expect reviser.press("n").contains("Pairing 2 of")
  expect reviser.press("nc").contains("Pin it if")
  expect reviser.press("nn").contains("Pairing 2 of")
    and reviser.press("N").contains("Pairing 7 of")
}

test "the earlier wording is shown beside the partner that has to follow it" {
  var reviser = Reviser.new()
  screen = reviser.press("{end}\r\x15Its debts lapse.\rl")
  expect screen.contains("Was") and screen.contains("Its debts remain.")
}

test "the lost words at the end of a long sentence are shown" {
  var reviser = Reviser.of("It covers {"ships and ".repeat(50)}rafts.", "Il vise tout.")
  expect reviser.press("\r\x17boats.\r").contains("and rafts")
}

test "? explains the keys" {
  var reviser = Reviser.new()
  expect reviser.press("?").contains("realign around the pins")
  expect share_a_row(reviser.press(""), "f ", "accept")
    and reviser.press("").contains("─#─ figures differ")
  expect share_a_row(reviser.press(""), "w ", "old wording")
    and reviser.press("").contains("+ picked")
  expect not reviser.press("d\x1b").contains("realign around the pins") and reviser.marked() == []
}

table Action | keys: Str              | may_reword: Bool | may_clear_marks: Bool {
  down       | "j"                    | false            | false
  down_two   | "jj"                   | false            | false
  up         | "k"                    | false            | false
  cross      | "\t"                   | false            | false
  page       | "\x1b[6~"              | false            | false
  page_back  | "\x1b[5~"              | false            | false
  next       | "n"                    | false            | false
  pick       | " "                    | false            | false
  pin        | "p"                    | false            | false
  break_up   | "b"                    | false            | false
  realign    | "r"                    | false            | false
  confirm    | "c"                    | false            | true
  accept     | "f"                    | false            | false
  extend     | "\r and so on\r"       | true             | false
  split      | "\r Take 5.\nPart 3\r" | true             | false
  add        | "aMore.\r"             | true             | false
  paragraph  | "oArticle 9\r"         | true             | false
  delete     | "d"                    | true             | false
  put_back   | "w"                    | true             | true
  undo       | "u"                    | true             | true
  redo       | "U"                    | true             | true
}

fn texts(paired: Alignment) -> (Text, Text) { (paired.text(:left), paired.text(:right)) }

fn mark_count(paired: Alignment) -> Int {
  paired.pairings.sum(pair => (pair.left + pair.right).count(sentence => sentence.is_marked))
}

// What an acceptance is for: how many sentences each side has, and their figures.
fn substance(pair: Pairing) -> (List<Int>, Tally) {
  (Side.all.map(side => Int(pair.on(side).count(s => s.text != ""))), pair.tally)
}

// Where each pairing starts and ends in the two texts.
fn extents(paired: Alignment) -> List<(Int, Int, Int, Int)> {
  var found = List<(Int, Int, Int, Int)>(), left = 0, right = 0
  for pair in paired.pairings {
    found.push((left, right, left + pair.left.size, right + pair.right.size))
    (left, right) = (left + pair.left.size, right + pair.right.size)
  }

  found
}

// Follows each accepted pairing through the action. No other may be accepted afterward.
fn expect_acceptances(action: Action, cursor: Place, before: Alignment, after: Alignment) {
  (old_extents, new_extents) = (extents(before), extents(after))
  growth = after.pairings.size - before.pairings.size
  var expected = List.filled(after.pairings.size, false)
  for at, was in before.pairings {
    is_toggled = action is :accept and at == cursor.at and was.tally.differs()
    if was.is_accepted == is_toggled { continue }

    var to: Int = if at > cursor.at { at + growth } else { at }
    if action is :pin | :break_up | :realign {
      to = new_extents.find(old_extents[at]) else continue
    }

    expected[to] = substance(after.pairings[to]) == substance(was)
  }

  expect after.pairings.map(pair => pair.is_accepted) == expected
}

// Just the sentence at the cursor changes, and no pin or pairing does.
fn expect_put_back(cursor: Place, before: Alignment, after: Alignment) {
  expect outline(after) == outline(before)
  expect after.text(cursor.side.other()) == before.text(cursor.side.other())
  for at, pair in before.pairings {
    for index, was in pair.on(cursor.side) {
      now = after.pairings[at].on(cursor.side)[index]
      expect now.is_marked == was.is_marked
      if (at, index) == (cursor.at, cursor.index) and was.agreed is some(agreed) and agreed != "" {
        expect now.text == agreed and now.agreed is none
      } else {
        expect now.text == was.text and now.agreed == was.agreed
      }
    }
  }
}

fn expect_rules(action: Action, cursor: Place, before: Alignment, after: Alignment) {
  expect action.may_reword or texts(after) == texts(before)
  expect action.may_clear_marks or mark_count(after) >= mark_count(before)
  if action is :realign {
    expect after.pairings.filter(p => p.is_pinned) == before.pairings.filter(p => p.is_pinned)
  }

  if action is :accept {
    expect reviews(after) == reviews(before) and outline(after) == outline(before)
  }

  if action is :put_back { expect_put_back(cursor, before, after) }
  if action is not :undo | :redo { expect_acceptances(action, cursor, before, after) }
  if action is :extend | :split and not before.pairings.is_empty() {
    expect after.pairings[cursor.at].on(cursor.side.other()).all(partner => partner.is_marked)
  }
}

// Checks the rules after each action, and then that the result can be saved, and wholly undone.
fn Reviser.check_rules(edit self, actions: [Action], perform: fn(edit Reviser, Action)) {
  first = copy @app.paired()
  for action in actions {
    (before, cursor) = (copy @app.paired(), @app.cursor)
    perform(edit self, action)
    expect_rules(action, cursor, before, @app.paired())
  }

  last = copy @app.paired()
  expect reopened(last).paired.pairings == last.pairings
  for _ in actions { perform(edit self, :undo) }
  expect @app.paired() == first
}

type Actions = List<Action> where it.size <= 100
type Extent = Int where 1 <= it <= 40

test "the rules hold whatever is pressed, on a screen of any size" (
  actions: Actions,
  columns: Extent,
  rows: Extent,
) {
  set_time_limit(120s)
  var reviser = Reviser.of(english, french, (2 * columns, rows))
  reviser.check_rules(actions, (edit pressed, action) => _ = pressed.press(action.keys))
}

// Does what the action's keys do, without drawing the screen.
fn act(edit app: App, action: Action) {
  if action is :page | :page_back { app.viewport.fit(app.paired(), app.cursor, 80, 20) }
  match action {
    :down | :down_two => for _ in action.keys.chars { app.go_down() }
    :up => app.go_up()
    :cross => app.go_to_side(app.cursor.side.other())
    :page => app.turn_page(:forward)
    :page_back => app.turn_page(:backward)
    :next => app.go_to_outstanding(:forward)
    :pick => app.toggle_pick()
    :pin => if app.picks.is_empty() { app.toggle_pin() } else { app.pin_picks() }
    :break_up => app.break_up()
    :realign => app.realign()
    :confirm => app.confirm()
    :accept => app.toggle_acceptance()
    :extend | :split => app.start_editing()
    :add => app.start_adding(:sentence)
    :paragraph => app.start_adding(:paragraph)
    :delete => app.delete()
    :put_back => app.put_back()
    :undo => app.undo()
    :redo => app.redo()
  }

  // The first key opened the edit box, and the last accepts it.
  if edit app.draft is some(draft) { draft.text.add(action.keys[1..action.keys.size - 1]) }
  app.accept_draft()
}

test "the rules hold over a run of 500 actions" (seed: u64) {
  set_time_limit(120s)
  var rng = random.new(seed), reviser = Reviser.new()
  actions = List.filled_by(500, _ => Action.all[rng.below(Action.all.size)])
  reviser.check_rules(actions, (edit used, action) => act(edit used.app, action))
}

test "the rules hold when every passage starts with an accepted difference" (actions: Prelude) {
  var paired = Alignment.of(english, french.replace(".", " (voir 7)."))
  for at in 0..paired.pairings.size { paired.set_acceptance(at, true) }
  expect paired.pairings.count(pair => pair.is_accepted) == 4

  var reviser = Reviser.starting_with(paired)
  reviser.app.go_to_pairing(2)
  reviser.check_rules(actions, (edit used, action) => act(edit used.app, action))
}

// Spacing between two words.
table Gap     | text: Str {
  space       | " "
  two_spaces  | "  "
  tab         | "\t"
  mixed       | "\t \t"
  wide        | "\u{3000}"
  no_break    | "\u{a0}"
  thin        | "\u{2009}"
  page_break  | "\x0c"
  wrap        | "\n"
  padded_wrap | "\u{a0}\t\n \u{3000}"
}

type Gaps = List<Gap> where 1 <= it.size <= 5

// What a file has around one sentence, and the keys that lead to that sentence.
table Setting | before: Str     | after: Str      | keys: Str {
  alone       | ""              | ""              | ""
  padded      | "\u{feff}\t"    | " \n"           | ""
  among_lines | "Title\t\n\n\t" | "\t\n\n  End\n" | "j"
}

table Retyped | text: Str {
  nothing     | ""
  word        | "hake"
  two_words   | "sea  bass"
  sentences   | "hake. Eels"
}

// Makes each line break of the text a CR LF, if it's to have those.
fn with_endings(text: Str, has_crlf: Bool) -> Text {
  text.replace("\n", if has_crlf { "\r\n" } else { "\n" })
}

test "retyping a word changes nothing else in either text" (
  gaps: Gaps,
  choice: u8,
  retyped: Retyped,
  setting: Setting,
  side: Side,
  has_crlf: Bool,
) {
  sentence = "cod{gaps.map(gap => "{gap.text}cod").join("")}"
  text = with_endings("{setting.before}{sentence}{setting.after}", has_crlf)

  // The spacing is pasted in, since a file with these line breaks may divide into several rows.
  plain = with_endings("{setting.before}cod{" cod".repeat(gaps.size)}{setting.after}", has_crlf)
  var paired = Alignment.of(plain, plain)

  // A file of one line wouldn't show which line endings to use.
  for pane in Side.all { paired.set_margins(pane, prose.split(text).margins) }

  var reviser = Reviser.starting_with(paired)
  paste = "\r\x15\x1b[200~{sentence}\x1b[201~\r"
  _ = reviser.press("{setting.keys}{paste}l{paste}{if side is :left { "h" } else { "" }}\r\r")
  expect texts(reviser.app.paired()) == (text, text) and reviser.marked() == []

  at = Int(choice) % (gaps.size + 1)
  head = gaps[..at].map(gap => "cod{gap.text}").join("")
  tail = gaps[at..].map(gap => "{gap.text}cod").join("")
  _ = reviser.press("\r{"\x1b[D".repeat(tail.char_count())}\x7f\x7f\x7f{retyped.text}\r")
  expect reviser.app.paired().text(side)
    == with_endings("{setting.before}{head}{retyped.text}{tail}{setting.after}", has_crlf)
  expect reviser.app.paired().text(side.other()) == text
  expect reviser.marked() == [reviser.app.cursor.at]
}

// Whether each sentence is marked, and what it said before any change, pairing by pairing.
fn reviews(paired: Alignment) -> List<List<(Bool, Text?)>> {
  paired.pairings.map(pair => (pair.left + pair.right).map(s => (s.is_marked, s.agreed)))
}

type Prelude = List<Action> where it.size <= 8

test "new spacing alone is saved, and neither makes nor clears a mark, whatever came before" (
  actions: Prelude,
  gaps: Gaps,
  indent: Gap?,
  trailing: Gap?,
) {
  var reviser = Reviser.new()
  for action in actions { _ = reviser.press(action.keys) }
  before = copy reviser.app.paired()
  cursor = reviser.app.cursor
  words = (before.sentence(cursor)?.text else "").words().list()
  if words.is_empty() { return }

  var typed = "{indent?.text else ""}{words[0]}"
  for at, word in words[1..] { typed.add("{gaps[at % gaps.size].text}{word}") }
  typed.add(trailing?.text else "")
  _ = reviser.press("\r\x15\x1b[200~{typed}\x1b[201~\r")

  after = reviser.app.paired()
  expect reviews(after) == reviews(before)
  expect after.text(cursor.side).contains(typed)
  expect after.text(cursor.side).size
    == before.text(cursor.side).size - words.join(" ").size + typed.size
  expect after.text(cursor.side.other()) == before.text(cursor.side.other())
  expect reopened(after).paired.pairings == after.pairings
}

test "editing one row of a wide table leaves the rows on their own lines" {
  rows = """
    Atlantic cod (Gadus morhua)\tNorthern Strait, zone 4\tTrawl\t14 500
    European hake (Merluccius)\tSouthern Strait, zone 5\tLongline\t2 300
    """
  var reviser = Reviser.of(rows, rows)
  _ = reviser.press("{end}\r0\r")
  expect reviser.text() == "{rows}0"
}

test "editing one item of a lettered list leaves the items on their own lines" {
  items = "It covers:\na. ships; and\nb. boats"
  var reviser = Reviser.of(items, items)
  _ = reviser.press("{end}\r too\r")
  expect reviser.text() == "{items} too"
}

test "a sentence that was set out as a list here is still one after its next edit" {
  var reviser = Reviser.of("It covers: (a) ships; (b) boats", "Il vise tout.")
  _ = reviser.press("\r\x15It covers:\n(a) ships;\n(b) boats\r\r too\r")
  expect reviser.text() == "It covers:\n(a) ships;\n(b) boats too"
}

// What comes before and between the cells of a table's row, or the words of a list's item.
table Layout | lead: Str  | between: Str {
  tabs       | ""         | "\t"
  indented   | "\t"       | "\t"
  lined_up   | ""         | "    "
  ruled      | "| "       | " | "
  bullet     | "• "       | " "
  dash       | "  - "     | " "
  letter     | "b. "      | " "
  roman      | "iv. "     | " "
  bracketed  | "(xviii) " | " "
  numbered   | "4.2\t"    | " "
}

type Width = Int where 0 <= it <= 90

data Row { has_capital: Bool, width: Width }

type Rows = List<Row> where 2 <= it.size <= 4

test "an edit to a table or a list changes nothing but what was typed" (
  layout: Layout,
  rows: Rows,
  choice: u8,
  has_crlf: Bool,
  is_set_out_here: Bool,
) {
  lines = rows.map(row => {
    name = if row.has_capital { "Cod" } else { "cod" }
    "{layout.lead}{name}{layout.between}{"o".repeat(row.width)}k"
  })

  // It's either in the file, or was one sentence until the reviser gave it this spacing.
  text = with_endings("Fish\n\n{lines.join("\n")}\n", has_crlf)
  one_line = with_endings("Fish\n\n{prose.wording(lines.join(" "))}\n", has_crlf)
  var reviser = Reviser.of(if is_set_out_here { one_line } else { text }, "")
  if is_set_out_here {
    if reviser.app.paired().pairings.size != 2 { return }
    _ = reviser.press("j\r\x15\x1b[200~{lines.join("\n")}\x1b[201~\r")
  }

  expect reviser.text() == text
  _ = reviser.press("{"j".repeat(1 + Int(choice) % rows.size)}\rZ\r")
  after = reviser.text()
  expect after.count("Z") == 1 and after.replace("Z", "") == text
}

table LineBreak | text: Str {
  lf            | "\n"
  crlf          | "\r\n"
  padded_lf     | "\u{a0}\n\t"
  padded_crlf   | " \r\n  "
}

table Rewording | text: Str {
  nothing       | ""
  short         | "Eel"
  label         | "(a) eel;"
  row           | "Eel\t14"
  long          | "Eels and elvers of every kind that are taken in the rivers, lakes and lagoons of the Area"
}

data Line { above: LineBreak, rewording: Rewording? }

type Lines = List<Line> where 1 <= it.size <= 4

test "a sentence keeps its own line breaks and stays whole, whatever its lines become" (
  lines: Lines,
) {
  wrapped = "Noting that the principle of good faith is universally recognized,"
  var text = "Title\r\n\n{wrapped}", expected = "Title\r\n\n{wrapped}"
  for line in lines {
    text.add("{line.above.text}{wrapped}")
    expected.add("{line.above.text}{line.rewording?.text else wrapped}")
  }

  var keys = "j\r"
  for line in reverse lines {
    if line.rewording is some(now) { keys.add("{"\x17".repeat(10)}\x1b[200~{now.text}\x1b[201~") }
    passed = "{line.above.text}{line.rewording?.text else wrapped}"
    keys.add("\x1b[D".repeat(unicode.grapheme_count(passed)))
  }

  var reviser = Reviser.of(text, text)
  _ = reviser.press("{keys}\r")
  expect texts(reviser.app.paired()) == (expected, text)
  expect samples.outline(reviser.app.paired()) == "1-1 1-1"
}

test "the edit box shows a sentence's lines" {
  var reviser = Reviser.of(with_endings("Species covered\ncod\nhake", each(false, true)), "")
  screen = reviser.press("\r")
  expect ["│Species covered ", "│cod ", "│hake "].all(line => screen.contains(line))
}

// Presses the keys in the edit box of a text's first sentence, and returns the text's sentences.
fn sentences_after(text: Str, keys: Str) -> List<Text> {
  var reviser = Reviser.of(text, "")
  _ = reviser.press("\r{keys.replace("←", "\x1b[D").replace("⌫", "\x7f")}\r")
  reviser.app.paired().pairings.flat_map(pair => pair.left.map(sentence => sentence.text))
}

test "a break only divides a sentence if it's new, or has a new stop before it" {
  expect sentences_after("Fish\nof", "⌫⌫Eels") == ["Fish\nEels"]
  expect sentences_after("Fish\nof", "⌫⌫Eels←←←←←.") == ["Fish.", "Eels"]
  expect sentences_after("Fish\nof", "⌫⌫Eels←←←←← of Mr.") == ["Fish of Mr.\nEels"]
  expect sentences_after("Fish etc.\nof", "⌫⌫Eels") == ["Fish etc.\nEels"]
  expect sentences_after("Fish\nof", "⌫⌫Eels\nPart 2") == ["Fish\nEels", "Part 2"]
  expect sentences_after("Fish\nof", "⌫⌫\nEels") == ["Fish", "Eels"]
  expect sentences_after("Fish\nof", "⌫⌫⌫ of\nPart 2") == ["Fish of", "Part 2"]
}

test "a break that's typed again between the same words is the one that the sentence had" {
  text = "The Secretariat shall send each report, within 30 days, to all the\nParties."
  expect sentences_after(text, "\x15⌫\x15Tell the\nParties.") == ["Tell the\nParties."]
}

test "deleting one break leaves the others their own endings" {
  expect sentences_after("Fish\r\ncod\neel\r\nray", "←←←←←←←←←←←⌫ ") == ["Fish cod\neel\r\nray"]
}

test "an older folder opens with its marks, though it took blank lines for sentences" {
  contents = [
    `{"pairings":[{"left":[{"space":"\n\n","text":"One.","agreed":"Two."}],`,
    `"right":[{"space":"\n\n","text":"Deux.","is_marked":true},`,
    `{"space":"\n","text":"\u00a0","is_marked":true}],"is_pinned":false},`,
    `{"left":[],"right":[{"space":"\n","text":"\u00a0"}],"is_pinned":false},`,
    `{"left":[{"space":"\n\n","text":"End."}],`,
    `"right":[{"space":"\n","text":"\u2009"},{"space":"\n","text":"\u00a0Fin."}],"is_pinned":true}]}`,
  ].join("")
  (left, right) = ("One.\n\nEnd.\n", "Deux.\n\u{a0}\n\u{a0}\n\u{2009}\n\u{a0}Fin.\n")
  resumed = saved.resume(contents, left, right)
  var reviser = Reviser.starting_with(resumed.paired)
  expect resumed.changes == 0 and mark_count(resumed.paired) == 2 and reviser.marked() == [0]
  expect reviser.press("lj{page_up}").contains("1 outstanding")
  expect reviser.press("cj").contains("0 outstanding")
  expect samples.outline(reviser.app.paired()) == "1-1 1=1"
  expect texts(reviser.app.paired()) == (left, right)
}

test "a marked blank line that's a sentence's only partner is still shown" {
  contents = [
    `{"pairings":[{"left":[{"space":"","text":"One.","agreed":"Two."}],`,
    `"right":[{"space":"","text":"\u00a0","is_marked":true}],"is_pinned":false}]}`,
  ].join("")
  var reviser = Reviser.starting_with(saved.resume(contents, "One.", "\u{a0}").paired)
  expect reviser.press("l{page_down}").contains("─!─ !")
}

// What's picked out on the screen, row by row.
fn Reviser.picked_out(edit self) -> List<Text> {
  @frame().runs().flat_map(row => row.filter(run => run.style.italic).map(run => Text(run.text)))
}

test "different figures are outstanding until they agree, even if pinned or confirmed" {
  var reviser = Reviser.of(samples.twelve_months, samples.eighteen_months)
  expect reviser.press("").contains("1 outstanding") and reviser.marked() == []
  expect not reviser.press("").contains("Figures")
  screen = reviser.press(each("n", "N"))
  expect screen.contains("Pairing 2 of 2") and share_a_row(screen, "Notice is", " ─#─ ")
  expect screen.lines().has("Figures differ: 12 | 18") and reviser.picked_out() == ["12", "18"]
  expect reviser.press("p").contains("═─#─═")
  expect reviser.press("c").contains("still differ") and reviser.outstanding() == [1]

  expect not reviser.press("l{writing("Le préavis est de 12 mois.")}").contains("Figures")
  expect reviser.marked() == [1]
  expect not reviser.press("c").contains("differ") and reviser.outstanding() == []
}

// Pairs paragraphs that are too unlike for the aligner.
fn Reviser.with_pairs(pairs: [(Text, Text)]) -> Reviser {
  pairings = pairs.map(((left, right)) => {
    Pairing.of([Sentence { space: "\n\n", text: left }], [Sentence { space: "\n\n", text: right }])
  })

  Reviser.starting_with(Alignment.from_pairings(pairings))
}

test "just the unmatched figures are picked out, in headings and changed sentences too" {
  var reviser =
    Reviser.with_pairs([("Part II", "第三章"), ("Send  30, 7 and 30.", "Envoyez 7, 30 et 14 500.")])
  expect reviser.picked_out() == ["II", "三", "30", "14 500"]
  expect reviser.press("").lines().has("Figures differ: II | 三")
  expect reviser.press("jl\r").lines().has("Figures differ: 30 | 14 500")
  expect reviser.press("\x15Déposez 7, 30 et 14 900.\r").contains("Déposez 7, 30 et 14 900.")
  expect reviser.picked_out() == ["II", "三", "30", "14 ", "900"]
}

test "a long line of figures wraps, and leaves room for the panes" {
  count = each(30, 400)
  numbers = List.filled_by(count, n => "{1000 + n}").join(", ")
  var reviser = Reviser.with_pairs([("See {numbers}.", "Voir 7.")])
  screen = reviser.press("")
  expect screen.contains("Figures differ: 1000; 1001") and screen.contains("Voir 7.")
  expect prose.wording(screen).contains("| 7") and screen.contains("1 outstanding")
  expect screen.contains("…") == (count == 400)
}

test "figures that are only written differently agree, and f does nothing to them" {
  left = [
    "Article 1",
    "The quota is 14,500 tonnes.",
    "The fee is 1,500.25 euros.",
    "Send 40 copies by 1 March.",
    "Notice is 30 days.",
  ]
  right = [
    "Article premier",
    "Le quota est de 14\u{a0}500 tonnes.",
    "Le droit est de 1500,25 euros.",
    "Avant le 1er mars, envoyez 40 copies.",
    "Le préavis est de ３０ jours.",
  ]
  var reviser = Reviser.of(left.join("\n\n"), right.join("\n\n"))
  expect share_a_row(reviser.press(""), "Pairing 1 of 5", "0 outstanding")
  expect reviser.press("{"j".repeat(each(0..5))}f").contains("No figures differ here.")
  expect reviser.press("u").contains("nothing to undo") and not reviser.app.has_unsaved_changes()
}

test "confirming doesn't accept figures, and accepting them doesn't confirm" {
  var reviser = Reviser.of("The quota is 14,500 tonnes.", "Le quota est de 14 500 tonnes.")
  _ = reviser.press(writing("The quota is 15,400 tonnes."))
  screen = reviser.press("l{writing("Le quota est de 15 500 tonnes.")}")
  expect ["1 outstanding", "─!─", "Figures differ: 15,400 | 15 500"].all(
    part => screen.contains(part)
  )

  confirmed = reviser.press("c")
  expect confirmed.contains("─#─") and confirmed.contains("Confirmed. The figures still differ.")
  expect reviser.marked() == [] and reviser.outstanding() == [0]

  expect reviser.press("uf").contains("─!─") and mark_count(reviser.app.paired()) == 2
  list = outstanding.report(reviser.app.paired(), reviser.app.file_names)
  expect list.lines()[0].ends_with(": 1") and list.count("Figures accepted: 15,400 | 15 500") == 2
  expect not reviser.press("c").contains("differ") and reviser.outstanding() == []
}

test "f accepts a difference or withdraws that, as one step of undo that has to be saved" {
  var reviser = Reviser.of(samples.in_words, samples.in_digits)
  expect reviser.outstanding() == [0]
  screen = reviser.press("f")
  expect screen.contains(" ─── ") and screen.lines().has("Figures accepted: (none) | 12")
  expect reviser.press("j").contains("unsaved, 0 outstanding") and reviser.picked_out() == ["12"]
  expect reviser.press("f").contains("Figures differ: (none) | 12") and reviser.outstanding() == [0]
  expect reviser.press("uj").contains("0 outstanding")
  expect reviser.press("uj").contains("1 outstanding") and not reviser.app.has_unsaved_changes()
}

test "an acceptance outlasts rewording, but not a new figure, even if that's changed back" {
  var reviser = Reviser.of(samples.in_words, samples.in_digits)
  (twelve, eighteen) = (writing("Le délai est de 12 mois."), writing("Le délai est de 18 mois."))
  expect reviser.press("fl{twelve}cj").contains("0 outstanding")
  expect reviser.press("{eighteen}cj").contains("1 outstanding")
  expect reviser.press("uuj").contains("0 outstanding")
  expect reviser.press("{eighteen}{twelve}cj").contains("1 outstanding")
}

test "breaking a pairing ends its acceptance, even if realigning makes it again" {
  var reviser = Reviser.of(
    "Vessels over 12 metres report within 30 days.",
    "Sont visés les navires de plus de 12 mètres. Le délai est de 60 jours.",
  )
  expect reviser.press("").contains("Figures differ: 30 | 60")
  expect share_a_row(reviser.press("fj"), "Pairing 1 of 1", "0 outstanding")
  expect not reviser.press("b").contains("Figures") and reviser.outstanding() == [0, 1, 2]
  list = outstanding.report(reviser.app.paired(), reviser.app.file_names)
  expect list.count("No partner") == 3 and not list.contains("Figures")
  expect reviser.press("r").contains("Figures differ: 30 | 60") and reviser.outstanding() == [0]
}

test "an acceptance stays with its own copy of a passage through pinning and realigning" {
  var reviser = Reviser.of("{samples.in_words}\n\n".repeat(3), "{samples.in_digits}\n\n".repeat(3))
  expect reviser.press("jfr").contains("Realigning changed nothing")
  _ = reviser.press(each("p", "pr", "ppr", " l p", "kbr", "kpjjbr"))
  expect reviser.outstanding() == [0, 2]
}

fn Reviser.with_reports() -> Reviser {
  Reviser.of(samples.public_reports, samples.rapports_publics)
}

test "w puts back one sentence and leaves later work, as one step of undo" {
  var reviser = Reviser.with_reports()
  _ = reviser.press("{writing("Reports are secret.")}j{writing("Fees are due in April.")}")
  expect reviser.press("k").contains("2 outstanding")
  screen = reviser.press("w")
  expect share_a_row(screen, "   Reports are public.", " ───    Les rapports")
  expect reviser.app.cursor == Place { at: 0, side: :left } and reviser.outstanding() == [1]
  expect texts(reviser.app.paired())
    == ("Reports are public. Fees are due in April.", samples.rapports_publics)
  expect reviser.press("u").contains("* Reports are secret.") and reviser.outstanding() == [0, 1]
  expect reviser.press("Uk").contains("1 outstanding")
}

test "w clears the marks of both partners, and the figures are compared again" {
  var reviser = Reviser.of(
    "Vessels over 12 metres report within 30 days.",
    "Sont visés les navires de plus de 12 mètres. Le délai est de 60 jours.",
  )
  _ = reviser.press("{each("", "f")}{writing("Vessels over 12 metres report within 60 days.")}")
  expect mark_count(reviser.app.paired()) == 2
  screen = reviser.press("wk")
  expect mark_count(reviser.app.paired()) == 0
  expect ["1 outstanding", "─#─", "Figures differ: 30 | 60"].all(part => screen.contains(part))
}

test "an acceptance outlasts w if the figures do" {
  var reviser = Reviser.of(samples.in_words, samples.in_digits)
  expect reviser.press("fl{writing("Le délai est de 12 mois.")}wj").contains("0 outstanding")
  expect reviser.press("{writing("Le délai est de 18 mois.")}fwj").contains("1 outstanding")
}

test "w does nothing to an unchanged sentence or an added one" {
  var reviser = Reviser.with_reports()
  expect reviser.press("w").contains("no earlier wording") and not reviser.app.has_unsaved_changes()
  expect reviser.press("u").contains("nothing to undo")
  expect reviser.press("aThey are free.\rw").contains("no earlier wording")
  expect reviser.text().contains("They are free.")
  _ = reviser.press("u")
  expect reviser.app.paired() == Reviser.with_reports().app.paired()
}

test "nor does it to a marked partner, an empty side or an addition that was changed again" {
  var reviser = Reviser.with_reports()
  _ = reviser.press(each("\r too\rl", "dl", "aYes.\rl", "aYes.\r{writing("No.")}", "aYes.\rd"))
  number = reviser.app.history.now.number
  expect reviser.press("w").contains("no earlier wording")
    and reviser.app.history.now.number == number

  var empty = Reviser.of("", "")
  expect empty.press("w").contains("no earlier wording")
}

test "w clears the mark that typing the old words again doesn't" {
  var reviser = Reviser.with_reports()
  _ = reviser.press("{writing("Reports are secret.")}{writing("Reports are public.")}w")
  expect reviser.outstanding() == []
}

test "a partner stays marked for another changed sentence, and w leaves the sentence's own mark" {
  var reviser = Reviser.new()
  _ = reviser.press("jj\r too\rl\r bis\rj\r ter\rw")
  expect reviser.app.paired().pairings[2].left[0].is_marked
    and mark_count(reviser.app.paired()) == 3
  _ = reviser.press("kw")
  expect not reviser.app.paired().pairings[2].left[0].is_marked
    and mark_count(reviser.app.paired()) == 2
  _ = reviser.press("hw")
  expect reviser.outstanding() == [] and texts(reviser.app.paired()) == (english, french)
}

test "a sentence that the same edit added stays, with its partner's mark" {
  var reviser = Reviser.with_reports()
  _ = reviser.press("{writing("Reports are secret. Pay now.")}w")
  expect reviser.text() == "Reports are public. Pay now. Fees are due in March."
  expect mark_count(reviser.app.paired()) == 1
}

test "w clears a partner's mark after a break, whether or not they've been paired again" {
  var reviser = Reviser.with_reports()
  _ = reviser.press("{writing("Reports are secret.")}{each("b", "br")}w")
  expect reviser.marked() == []
}

test "w leaves a mark that's also for another change, which is now in another pairing" {
  var reviser = Reviser.of("Reports are public. Fees are due.", "Les rapports sont publics.")
  _ = reviser.press(" j l phk{writing("Reports are secret.")}bj lj p")
  _ = reviser.press("h{writing("Fees are waived.")}w")
  expect outline(reviser.app.paired()) == "1-0 1=1" and reviser.marked() == [0, 1]
  _ = reviser.press("kw")
  expect reviser.marked() == []
}

test "w leaves a mark that's also for an earlier change, which was confirmed by itself" {
  var reviser = Reviser.with_reports()
  _ = reviser.press("{writing("Reports are secret.")}bcr{writing("Reports are free.")}w")
  expect outline(reviser.app.paired()) == "1-1 1-1" and reviser.marked() == [0]
  expect reviser.text().starts_with("Reports are secret.")
}

test "w works in an older folder, and leaves a mark whose cause isn't known" {
  contents = [
    `{"pairings":[{"left":[{"space":"\n\n","text":"One.","agreed":"1.\tTwo."}],`,
    `"right":[{"space":"\n\n","text":"1. Deux.","is_marked":true}],"is_pinned":false},`,
    `{"left":[{"space":" ","text":"Six."}],`,
    `"right":[{"space":" ","text":"Dix.","is_marked":true}],"is_pinned":false}]}`,
  ].join("")
  var reviser = Reviser.starting_with(saved.resume(contents, "One. Six.", "1. Deux. Dix.").paired)
  _ = reviser.press("wj{writing("Ten.")}w")
  expect reviser.text() == "1.\tTwo. Six." and reviser.outstanding() == [1]
}

// A slow model of the marks, for actions that add and drop no sentence. A sentence is known by its
// side and its position in its text.
type Name = (Side, Int)

// `cause` is the changed sentence that `owner` has to be reviewed for, or none once that's
// confirmed.
data Review { owner: Name, cause: Name? }

fn names_in(paired: Alignment, at: Size) -> List<Name> {
  Side.all.flat_map(side => {
    first = paired.pairings[..at].sum(pair => pair.on(side).size)
    List.filled_by(paired.pairings[at].on(side).size, index => (side, first + index))
  })
}

const regrouping_actions: List<Action> = [
  :extend,
  :put_back,
  :put_back,
  :confirm,
  :break_up,
  :realign,
  :pick,
  :pin,
]

test "a sentence is marked just while some partner's change is neither reviewed nor put back" (
  seed: u64,
) {
  set_time_limit(120s)
  var rng = random.new(seed), reviser = Reviser.new(), changed = List<Name>(), due = List<Review>()
  for _ in 0..60 {
    before = copy reviser.app.paired()
    side = Side.all[rng.below(2)]
    place = before.places(side)[rng.below(before.places(side).size)]
    name: Name = (side, before.places(side).count(other => other.is_before(place)))
    action = regrouping_actions[rng.below(regrouping_actions.size)]
    reviser.app.go_to(place)
    act(edit reviser.app, action)

    if action is :extend { changed.push_unique(name) }
    if action is :put_back {
      changed.retain(other => other != name)
      due.retain(review => review.cause != name)
    }

    if action is :confirm {
      agreed = names_in(before, place.at)
      changed.retain(other => not agreed.has(other))
      due.retain(review => not agreed.has(review.owner))
      for edit review in due {
        if review.cause is some(cause) and agreed.has(cause) { review.cause = none }
      }
    }

    after = copy reviser.app.paired()
    for at, pair in after.pairings {
      names = names_in(after, at)
      for owner in names {
        for cause in names.filter(other => other.0 != owner.0 and changed.has(other)) {
          due.push_unique(Review { owner, cause })
        }
      }

      expect (pair.left + pair.right).map(s => (s.is_changed(), s.is_marked))
        == names.map(own => (changed.has(own), due.any(review => review.owner == own)))
    }

    if rng.below(10) == 0 { reviser.reopen() }
  }
}
