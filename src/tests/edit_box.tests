// An edit keeps the tabs, spaces and line breaks that it doesn't touch.
import unicode
import ../alignment { Alignment }
import ../pairing { Side }
import ../prose
import ./actions { Prelude }
import ./reviser { Reviser, end, reopened }
import ./samples { review_states, texts, with_crlf }

// Spacing between two words.
table WordSpace | text: Str {
  space         | " "
  two_spaces    | "  "
  tab           | "\t"
  mixed         | "\t \t"
  wide          | "\u{3000}"
  no_break      | "\u{a0}"
  thin          | "\u{2009}"
  page_break    | "\x0c"
  wrap          | "\n"
  padded_wrap   | "\u{a0}\t\n \u{3000}"
}

type WordSpaces = List<WordSpace> where 1 <= it.size <= 5

// What a file has around one sentence, and the keys that lead to that sentence.
table Setting | before: Str     | after: Str      | keys: Str {
  alone       | ""              | ""              | ""
  padded      | "\u{feff}\t"    | " \n"           | ""
  among_lines | "Title\t\n\n\t" | "\t\n\n  End\n" | "j"
}

table Retyped | text: Str {
  nothing     | ""
  word        | "hake"
  two_words   | "sea  bass"
  sentences   | "hake. Eels"
}

test "retyping a word changes nothing else in either text" (
  gaps: WordSpaces,
  choice: u8,
  retyped: Retyped,
  setting: Setting,
  side: Side,
  has_crlf: Bool,
) {
  sentence = "cod{gaps.map(gap => "{gap.text}cod").join("")}"
  text = with_crlf("{setting.before}{sentence}{setting.after}", has_crlf)

  // The spacing is pasted in, since a file with these line breaks may divide into several rows.
  plain = with_crlf("{setting.before}cod{" cod".repeat(gaps.size)}{setting.after}", has_crlf)
  var paired = Alignment.of(plain, plain)

  // A file of one line wouldn't show which line endings to use.
  for pane in Side.all { paired.set_margins(pane, prose.split(text).margins) }

  var reviser = Reviser.starting_with(paired)
  paste = "\r\x15\x1b[200~{sentence}\x1b[201~\r"
  _ = reviser.press("{setting.keys}{paste}l{paste}{if side is :left { "h" } else { "" }}\r\r")
  expect texts(reviser.app.paired()) == (text, text) and reviser.marked() == []

  at = Int(choice) % (gaps.size + 1)
  head = gaps[..at].map(gap => "cod{gap.text}").join("")
  tail = gaps[at..].map(gap => "{gap.text}cod").join("")
  _ = reviser.press("\r{"\x1b[D".repeat(tail.char_count())}\x7f\x7f\x7f{retyped.text}\r")
  expect reviser.app.paired().text(side)
    == with_crlf("{setting.before}{head}{retyped.text}{tail}{setting.after}", has_crlf)
  expect reviser.app.paired().text(side.other()) == text
  expect reviser.marked() == [reviser.app.cursor.at]
}

test "new spacing alone is saved, and neither makes nor clears a mark, whatever came before" (
  actions: Prelude,
  gaps: WordSpaces,
  indent: WordSpace?,
  trailing: WordSpace?,
) {
  var reviser = Reviser.new()
  for action in actions { _ = reviser.press(action.keys) }
  before = copy reviser.app.paired()
  cursor = reviser.app.cursor
  words = (before.sentence(cursor)?.text else "").words().list()
  if words.is_empty() { return }

  var typed = "{indent?.text else ""}{words[0]}"
  for at, word in words[1..] { typed.add("{gaps[at % gaps.size].text}{word}") }
  typed.add(trailing?.text else "")
  _ = reviser.press("\r\x15\x1b[200~{typed}\x1b[201~\r")

  after = reviser.app.paired()
  expect review_states(after) == review_states(before)
  expect after.text(cursor.side).contains(typed)
  expect after.text(cursor.side).size
    == before.text(cursor.side).size - words.join(" ").size + typed.size
  expect after.text(cursor.side.other()) == before.text(cursor.side.other())
  expect reopened(after).paired.pairings == after.pairings
}

test "editing one row of a wide table leaves the rows on their own lines" {
  rows = """
    Atlantic cod (Gadus morhua)\tNorthern Strait, zone 4\tTrawl\t14 500
    European hake (Merluccius)\tSouthern Strait, zone 5\tLongline\t2 300
    """
  var reviser = Reviser.of(rows, rows)
  _ = reviser.press("{end}\r0\r")
  expect reviser.text() == "{rows}0"
}

test "editing one item of a lettered list leaves the items on their own lines" {
  items = "It covers:\na. ships; and\nb. boats"
  var reviser = Reviser.of(items, items)
  _ = reviser.press("{end}\r too\r")
  expect reviser.text() == "{items} too"
}

test "a sentence that was set out as a list here is still one after its next edit" {
  var reviser = Reviser.of("It covers: (a) ships; (b) boats", "Il vise tout.")
  _ = reviser.press("\r\x15It covers:\n(a) ships;\n(b) boats\r\r too\r")
  expect reviser.text() == "It covers:\n(a) ships;\n(b) boats too"
}

// What comes before and between the cells of a table's row, or the words of a list's item.
table Layout | lead: Str  | between: Str {
  tabs       | ""         | "\t"
  indented   | "\t"       | "\t"
  lined_up   | ""         | "    "
  ruled      | "| "       | " | "
  bullet     | "• "       | " "
  dash       | "  - "     | " "
  letter     | "b. "      | " "
  roman      | "iv. "     | " "
  bracketed  | "(xviii) " | " "
  numbered   | "4.2\t"    | " "
}

type Width = Int where 0 <= it <= 90

data Row { has_capital: Bool, width: Width }

type Rows = List<Row> where 2 <= it.size <= 4

test "an edit to a table or a list changes nothing but what was typed" (
  layout: Layout,
  rows: Rows,
  choice: u8,
  has_crlf: Bool,
  is_set_out_here: Bool,
) {
  lines = rows.map(row => {
    name = if row.has_capital { "Cod" } else { "cod" }
    "{layout.lead}{name}{layout.between}{"o".repeat(row.width)}k"
  })

  // It's either in the file, or was one sentence until the reviser gave it this spacing.
  text = with_crlf("Fish\n\n{lines.join("\n")}\n", has_crlf)
  one_line = with_crlf("Fish\n\n{prose.wording(lines.join(" "))}\n", has_crlf)
  var reviser = Reviser.of(if is_set_out_here { one_line } else { text }, "")
  if is_set_out_here {
    if reviser.app.paired().pairings.size != 2 { return }
    _ = reviser.press("j\r\x15\x1b[200~{lines.join("\n")}\x1b[201~\r")
  }

  expect reviser.text() == text
  _ = reviser.press("{"j".repeat(1 + Int(choice) % rows.size)}\rZ\r")
  after = reviser.text()
  expect after.count("Z") == 1 and after.replace("Z", "") == text
}

table LineBreak | text: Str {
  lf            | "\n"
  crlf          | "\r\n"
  padded_lf     | "\u{a0}\n\t"
  padded_crlf   | " \r\n  "
}

table Rewording | text: Str {
  nothing       | ""
  short         | "Eel"
  label         | "(a) eel;"
  row           | "Eel\t14"
  long          | "Eels and elvers of every kind that are taken in the rivers, lakes and lagoons of the Area"
}

data Line { above: LineBreak, rewording: Rewording? }

type Lines = List<Line> where 1 <= it.size <= 4

test "a sentence keeps its own line breaks and stays whole, whatever its lines become" (
  lines: Lines,
) {
  wrapped = "Noting that the principle of good faith is universally recognized,"
  var text = "Title\r\n\n{wrapped}", expected = "Title\r\n\n{wrapped}"
  for line in lines {
    text.add("{line.above.text}{wrapped}")
    expected.add("{line.above.text}{line.rewording?.text else wrapped}")
  }

  var keys = "j\r"
  for line in reverse lines {
    if line.rewording is some(now) { keys.add("{"\x17".repeat(10)}\x1b[200~{now.text}\x1b[201~") }
    passed = "{line.above.text}{line.rewording?.text else wrapped}"
    keys.add("\x1b[D".repeat(unicode.grapheme_count(passed)))
  }

  var reviser = Reviser.of(text, text)
  _ = reviser.press("{keys}\r")
  expect texts(reviser.app.paired()) == (expected, text)
  expect samples.outline(reviser.app.paired()) == "1-1 1-1"
}

test "the edit box shows a sentence's lines" {
  var reviser = Reviser.of(with_crlf("Species covered\ncod\nhake", each(false, true)), "")
  screen = reviser.press("\r")
  expect ["│Species covered ", "│cod ", "│hake "].all(line => screen.contains(line))
}

// Presses the keys in the edit box of a text's first sentence, and returns the text's sentences.
fn sentences_after(text: Str, keys: Str) -> List<Text> {
  var reviser = Reviser.of(text, "")
  _ = reviser.press("\r{keys.replace("←", "\x1b[D").replace("⌫", "\x7f")}\r")
  reviser.app.paired().pairings.flat_map(pair => pair.left.map(sentence => sentence.text))
}

test "a break only divides a sentence if it's new, or has a new stop before it" {
  expect sentences_after("Fish\nof", "⌫⌫Eels") == ["Fish\nEels"]
  expect sentences_after("Fish\nof", "⌫⌫Eels←←←←←.") == ["Fish.", "Eels"]
  expect sentences_after("Fish\nof", "⌫⌫Eels←←←←← of Mr.") == ["Fish of Mr.\nEels"]
  expect sentences_after("Fish etc.\nof", "⌫⌫Eels") == ["Fish etc.\nEels"]
  expect sentences_after("Fish\nof", "⌫⌫Eels\nPart 2") == ["Fish\nEels", "Part 2"]
  expect sentences_after("Fish\nof", "⌫⌫\nEels") == ["Fish", "Eels"]
  expect sentences_after("Fish\nof", "⌫⌫⌫ of\nPart 2") == ["Fish of", "Part 2"]
}

test "a break that's typed again between the same words is the one that the sentence had" {
  text = "The Secretariat shall send each report, within 30 days, to all the\nParties."
  expect sentences_after(text, "\x15⌫\x15Tell the\nParties.") == ["Tell the\nParties."]
}

test "deleting one break leaves the others their own endings" {
  expect sentences_after("Fish\r\ncod\neel\r\nray", "←←←←←←←←←←←⌫ ") == ["Fish cod\neel\r\nray"]
}
