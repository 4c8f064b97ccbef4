// Sentences stay divided as they were, however another program spaces them.
import ./alignment { Alignment, Place }
import ./editing
import ./outside { catch_up }
import ./outstanding
import ./pairing { Pairing }
import ./tests/samples { Scraps, english, french, outcome, outline, some_place, text_from }

test "a confirmed sentence that ends in an initial isn't marked by a change somewhere else" {
  var paired = Alignment.of(english, french)
  editing.write(
    edit paired,
    Place { at: 4, side: :left },
    "A Party may withdraw after 90 days under Annex A.",
  )
  editing.confirm(edit paired, 4)
  expect catch_up(edit paired, :left, paired.text(:left).replace("1,500", "1,800")) == 1
  expect outstanding.positions(paired) == [1]
}

data Edit { choice: u8, typed: Scraps, adds: Bool }

type Edits = List<Edit> where it.size <= 4
type Revision = title_reworded | title_indented | line_endings

test "a change elsewhere marks only its own partner, whatever was edited and confirmed here" (
  body: Scraps,
  edits: Edits,
  revision: Revision,
) {
  text = "Old title\n\nPreamble\n\nIt begins. {text_from(body)}"
  var paired = Alignment.of(text, text)
  for change in edits {
    place = some_place(paired, :left, change.choice) else return
    if place.at < 2 { continue }
    if change.adds {
      _ = editing.add(edit paired, place, :sentence, text_from(change.typed))
    } else {
      editing.write(edit paired, place, text_from(change.typed))
    }
  }

  for at in reverse 0..paired.pairings.size { editing.confirm(edit paired, at) }
  saved = paired.text(:left)
  revised = match revision {
    :title_reworded => saved.replace("Old title", "New title")
    :title_indented => "\t{saved}"
    :line_endings => saved.replace("Old title\n", "Old title\r\n")
  }

  count = catch_up(edit paired, :left, revised)
  expect paired.text(:left) == revised
  expect count == if revision is :title_reworded { 1 } else { 0 }
  expect paired.pairings[1..].all(pair => not pair.needs_review())
}

table WordBreak | text: Str {
  space         | " "
  line          | "\n"
  tab           | "\t"
  no_break      | "\u{a0}"
  thin          | "\u{2009} "
  padded_line   | "\u{a0}\r\n\u{202f}"
  blank_line    | "\n\u{a0}\n"
}

table Term | text: Str {
  capital  | "Parties"
  small    | "the"
  stop     | "Free."
  initial  | "A."
  label    | "(a)"
  number   | "1."
  colon    | ":"
  closer   | "»"
  chinese  | "完。二"
}

// A word, and the spacing after it when it was saved and now.
data Spaced { term: Term, was: WordBreak, now: WordBreak }

type Phrase = List<Spaced> where it.size <= 6

fn as_saved(phrase: [Spaced]) -> Text { phrase.map(w => "{w.term.text}{w.was.text}").join("") }

fn respaced(phrase: [Spaced]) -> Text { phrase.map(w => "{w.term.text}{w.now.text}").join("") }

// Pairs a text with itself, and then pins some pairings and marks some of the left sentences.
fn reviewed(text: Str) -> Alignment {
  var paired = Alignment.of(text, text)
  for at in 0..paired.pairings.size {
    paired.set_pin(at, at % 2 == 0)
    if at % 3 == 1 {
      paired.add_sentence(Place { at, side: :right }, Piece { space: " ", text: "Neu." })
    }
  }

  paired
}

// All that there is to a pairing but its spacing.
fn without_spacing(pair: Pairing) -> (Bool, List<(List<Char>, Bool, Bool)>) {
  sentences = (pair.left + pair.right).map(s => {
    (s.text.char_list().filter(char => not char.is_space()), s.is_marked, s.is_changed())
  })

  (pair.is_pinned, sentences)
}

test "any new spacing at all leaves the sentences, pairings, pins and marks alone" (
  phrases: [Phrase; 3],
) {
  before = reviewed(phrases.map(phrase => as_saved(phrase)).join(""))
  revised = phrases.map(phrase => respaced(phrase)).join("")
  var paired = copy before
  expect catch_up(edit paired, :left, revised) == 0
  expect paired.text(:left) == revised
  expect paired.pairings.map(p => without_spacing(p))
    == before.pairings.map(p => without_spacing(p))
}

type Fate = kept | reworded | deleted

// Between its two phrases, a paragraph has one word that no other has.
data Paragraph { opening: Phrase, ending: Phrase, fate: Fate }

type Paragraphs = List<Paragraph> where it.size <= 4

test "a respaced paragraph keeps its sentences, pairings, pins and marks while others change" (
  paragraphs: Paragraphs,
) {
  var text = "", revised = "", fates = List<Fate>()
  for at, each in paragraphs {
    was = "{as_saved(each.opening)}Old{at} {as_saved(each.ending)}".replace("\n\u{a0}\n", "\n")
    text.add("{was}\n\n")
    fates.grow_by(prose.split(was).pieces.size, each.fate)

    word = if each.fate is :kept { "Old{at}" } else { "New{at}" }
    now = "{respaced(each.opening)}{word} {respaced(each.ending)}".replace("\n\u{a0}\n", "\n")
    if each.fate is not :deleted { revised.add("{now}\n\u{a0}\n") }
  }

  before = reviewed(text)
  var paired = copy before
  _ = catch_up(edit paired, :left, revised)
  expect paired.text(:left) == revised
  after = paired.pairings.filter(pair => not pair.right.is_empty())
  for at, fate in fates {
    if fate is :kept {
      expect without_spacing(after[at]) == without_spacing(before.pairings[at])
    }
  }
}

test "in a paragraph that's both rewrapped and reworded, only the new words make a mark" {
  text = "Each Party pays 500 francs. Each Party may leave."
  expect outcome(text, text.replace(" ", "\n").replace("francs", "euros")) == "1-1 1-1: 0"
  expect outcome(text, text.replace(" ", "\n").replace("500", "900")) == "1-1 1-1: 0"

  // A break just before a new word divides as it would in any file, but marks no other partner.
  expect outcome(text, text.replace(" ", "\n").replace("500", "Thousand")) == "1-1 1-0 1-1: 0 1"
  expect outcome(text, "Each Party votes. {text.replace(" ", "\n")}") == "1-0 1-1 1-1: 0"
}

test "new words aren't taken for new spacing, and nor is a gap that's closed or opened" {
  expect outcome("Part 1\nThe Board meets.", "Part 1 The Board\nThe Board sits.") == "1-1 1-1: 0 1"
  expect outcome("Take 14\u{a0}500.", "Take 14500.") == "1-1: 0"
  expect outcome("It is nowhere.", "It is now\nhere.") == "1-1: 0"
  expect outcome("Part 1\n2 ships", "Part 12 ships") == "1-1 1-1: 0 1"
}

test "a no-break space after a sentence is still in the gap when the file is read again" {
  var paired = Alignment.of(english, french)
  for typed in ["完。\u{a0}", "and so"] {
    editing.write(edit paired, Place { at: 5, side: :left }, typed)
  }

  saved = copy paired
  expect catch_up(edit paired, :left, saved.text(:left)) == 0 and paired == saved
}

test "a line break beside a figure that was changed elsewhere only divides if there's a new stop" {
  var paired = Alignment.of("It needs 12 Parties.", "Il faut 12 Parties.")
  (revised, expected) = each(
    ("It needs\n18 Parties.", "1-1"),
    ("It needs 1,500\nParties.", "1-1"),
    ("It needs\n1 500\nParties.", "1-1"),
    ("It needs 18.\nParties.", "1-1 1-0"),
  )
  _ = catch_up(edit paired, :left, revised)
  expect outline(paired) == expected and paired.pairings[0].right[0].is_marked
}
