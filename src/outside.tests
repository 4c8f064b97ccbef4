import ./outstanding
import ./pairing { Pairing }
import ./picking
import ./tests/samples { Scraps, english, french, outline, some_place, text_from }

test "a sentence that was reworded elsewhere marks its partner, and keeps its pin" {
  var paired = Alignment.of(english, french)
  paired.set_pin(4, true)
  expect catch_up(edit paired, :left, english.replace("90", "60")) == 1
  expect outline(paired) == "1-1 1-1 1-2 1-1 1=1 1-1" and outstanding.positions(paired) == [4]
  expect paired.pairings[4].right[0].is_marked
}

test "sentences that were added and deleted elsewhere are outstanding" {
  var paired = Alignment.of(english, french)
  revised =
    "Titre\n\n{french}".replace("Une", "Nul ne part. Une").replace(" Ses dettes subsistent.", "")
  expect catch_up(edit paired, :right, revised) == 3
  expect outline(paired) == "0-1 1-1 1-1 1-2 1-1 0-1 1-1 1-1"
  expect outstanding.positions(paired) == [0, 5, 7] and paired.text(:right) == revised
}

test "new line breaks and line endings mark nothing" {
  var paired = Alignment.of(english, french)
  rewrapped = english.replace("year, and", "year,\nand").replace("\n", "\r\n")
  expect catch_up(edit paired, :left, rewrapped) == 0
  expect outstanding.positions(paired) == [] and paired.text(:left) == rewrapped
}

test "the mark stays if the old words are put back elsewhere" {
  var paired = Alignment.of(english, french)
  _ = catch_up(edit paired, :left, english.replace("90", "60"))
  _ = catch_up(edit paired, :left, english)
  expect outstanding.positions(paired) == [4]
}

type Token = Int where 0 <= it < 6

fn text_of(picks: [Token]) -> Text {
  tokens = ["Yes. ", "No. ", "Take 5. ", "Article 1\n", "\n\n", "and "]
  picks.map(pick => tokens[pick]).join("")
}

test "any revision is taken in exactly, and leaves the other text alone" (
  other: List<Token>,
  versions: List<List<Token>>,
  side: Side,
) {
  var paired = Alignment.of(text_of(other), text_of(other))
  for version in versions {
    _ = catch_up(edit paired, side, text_of(version))
    expect paired.text(side) == text_of(version) and paired.text(side.other()) == text_of(other)
    if prose.wording(text_of(version)) != prose.wording(text_of(other)) {
      expect paired.pairings.any(pair => pair.needs_review())
    }
  }
}

data Round { side: Side, choice: u8, typed: Scraps, elsewhere: Scraps }

type Rounds = List<Round> where it.size <= 4

// If it weren't exact, the next save would rewrite a text that nobody had edited here.
test "an awkward revision is taken in byte for byte, whatever was edited here before" (
  left: Scraps,
  right: Scraps,
  rounds: Rounds,
) {
  var paired = Alignment.of(text_from(left), text_from(right))
  for round in rounds {
    if some_place(paired, round.side, round.choice) is some(place) {
      editing.write(edit paired, place, text_from(round.typed))
    }

    // What's saved here is no change when it's read again.
    saved = copy paired
    expect catch_up(edit paired, round.side, saved.text(round.side)) == 0
    expect paired.text(round.side) == saved.text(round.side)
    expect outstanding.positions(paired) == outstanding.positions(saved)

    _ = catch_up(edit paired, round.side, text_from(round.elsewhere))
    expect paired.text(round.side) == text_from(round.elsewhere)
  }
}

test "rewording any sentences elsewhere marks their partners and no others" (
  is_reworded: [Bool; 6],
) {
  clauses = List.filled_by(6, at => "Clause {at} covers {"many ".repeat(at)}ships.")
  var paired = Alignment.of(clauses.join(" "), clauses.join(" "))
  revised = List.filled_by(6, at => if is_reworded[at] {
    clauses[at].replace("ships", "boats")
  } else {
    clauses[at]
  })

  expect catch_up(edit paired, :left, revised.join(" ")) == is_reworded.count(each => each)
  expect paired.pairings.map(pair => pair.right[0].is_marked) == is_reworded
}

test "rewording the first of three equal sentences marks its own partner" {
  tariff = "Duties\n\nFree.\nFree.\nFree.\nIt ends in 2030."
  var paired = Alignment.of(tariff, "Droits\n\nUn.\nDeux.\nTrois.\nIl finit en 2030.")
  revised = "Duty\n\nTaxed.\nFree.\nFree.\nIt ends in 2040."
  expect catch_up(edit paired, :left, revised) == 3
  expect outline(paired) == "1-1 1-1 1-1 1-1 1-1" and outstanding.positions(paired) == [0, 1, 4]
}

table Stock | text: Str {
  free      | "Free."
  reserved  | "Reserved."
}

// A clause has stock words, or else words of its own.
data Clause { stock: Stock?, is_reworded: Bool }

type Clauses = List<Clause> where it.size <= 10

test "rewording marks just the right partners, however often the sentences repeat" (
  clauses: Clauses,
  has_new_title: Bool,
  side: Side,
) {
  var text = "", revised = if has_new_title { "Title\n\nPreamble\n\n" } else { "Preamble\n\n" }
  for at, clause in clauses {
    words = "{clause.stock?.text else "Clause {at} holds."}\n"
    text.add(words)
    revised.add(if clause.is_reworded { "Clause {at} is new.\n" } else { words })
  }

  var paired = Alignment.of("Preamble\n\n{text}", "Preamble\n\n{text}")
  _ = catch_up(edit paired, side, revised)
  partners = paired.pairings.flat_map(pair => pair.on(side.other()))
  expect partners[1..].map(partner => partner.is_marked) == clauses.map(each => each.is_reworded)
  expect paired.pairings.size == clauses.size + if has_new_title { 2 } else { 1 }
}

test "a confirmed sentence that ends in an initial isn't marked by a change somewhere else" {
  var paired = Alignment.of(english, french)
  editing.write(
    edit paired,
    Place { at: 4, side: :left },
    "A Party may withdraw after 90 days under Annex A.",
  )
  paired.confirm(4)
  expect catch_up(edit paired, :left, paired.text(:left).replace("1,500", "1,800")) == 1
  expect outstanding.positions(paired) == [1]
}

data Edit { choice: u8, typed: Scraps, adds: Bool }

type Edits = List<Edit> where it.size <= 4
type Revision = title_reworded | title_indented | line_endings

test "a change elsewhere marks only its own partner, whatever was edited and confirmed here" (
  body: Scraps,
  edits: Edits,
  revision: Revision,
) {
  text = "Old title\n\nPreamble\n\nIt begins. {text_from(body)}"
  var paired = Alignment.of(text, text)
  for change in edits {
    place = some_place(paired, :left, change.choice) else return
    if place.at < 2 { continue }
    if change.adds {
      _ = editing.add(edit paired, place, :sentence, text_from(change.typed))
    } else {
      editing.write(edit paired, place, text_from(change.typed))
    }
  }

  for at in reverse 0..paired.pairings.size { paired.confirm(at) }
  saved = paired.text(:left)
  revised = match revision {
    :title_reworded => saved.replace("Old title", "New title")
    :title_indented => "\t{saved}"
    :line_endings => saved.replace("Old title\n", "Old title\r\n")
  }

  count = catch_up(edit paired, :left, revised)
  expect paired.text(:left) == revised
  expect count == if revision is :title_reworded { 1 } else { 0 }
  expect paired.pairings[1..].all(pair => not pair.needs_review())
}

table Spacing | text: Str {
  space       | " "
  line        | "\n"
  tab         | "\t"
  no_break    | "\u{a0}"
  thin        | "\u{2009} "
  padded_line | "\u{a0}\r\n\u{202f}"
  blank_line  | "\n\u{a0}\n"
}

table Term | text: Str {
  capital  | "Parties"
  small    | "the"
  stop     | "Free."
  initial  | "A."
  label    | "(a)"
  number   | "1."
  colon    | ":"
  closer   | "»"
  chinese  | "完。二"
}

// A word, and the spacing after it when it was saved and now.
data Spaced { term: Term, was: Spacing, now: Spacing }

type Phrase = List<Spaced> where it.size <= 6

fn as_saved(phrase: [Spaced]) -> Text { phrase.map(w => "{w.term.text}{w.was.text}").join("") }

fn respaced(phrase: [Spaced]) -> Text { phrase.map(w => "{w.term.text}{w.now.text}").join("") }

// Pairs a text with itself, and then pins some pairings and marks some of the left sentences.
fn reviewed(text: Str) -> Alignment {
  var paired = Alignment.of(text, text)
  for at in 0..paired.pairings.size {
    paired.set_pin(at, at % 2 == 0)
    if at % 3 == 1 {
      paired.add_sentence(Place { at, side: :right }, Piece { space: " ", text: "Neu." })
    }
  }

  paired
}

// All that there is to a pairing but its spacing.
fn substance(pair: Pairing) -> (Bool, List<(List<Char>, Bool, Bool)>) {
  sentences = (pair.left + pair.right).map(s => {
    (s.text.char_list().filter(char => not char.is_space()), s.is_marked, s.is_changed())
  })

  (pair.is_pinned, sentences)
}

test "any new spacing at all leaves the sentences, pairings, pins and marks alone" (
  phrases: [Phrase; 3],
) {
  before = reviewed(phrases.map(phrase => as_saved(phrase)).join(""))
  revised = phrases.map(phrase => respaced(phrase)).join("")
  var paired = copy before
  expect catch_up(edit paired, :left, revised) == 0
  expect paired.text(:left) == revised
  expect paired.pairings.map(p => substance(p)) == before.pairings.map(p => substance(p))
}

type Fate = kept | reworded | deleted

// Between its two phrases, a paragraph has one word that no other has.
data Paragraph { opening: Phrase, ending: Phrase, fate: Fate }

type Paragraphs = List<Paragraph> where it.size <= 4

test "a respaced paragraph keeps its sentences, pairings, pins and marks while others change" (
  paragraphs: Paragraphs,
) {
  var text = "", revised = "", fates = List<Fate>()
  for at, each in paragraphs {
    was = "{as_saved(each.opening)}Old{at} {as_saved(each.ending)}".replace("\n\u{a0}\n", "\n")
    text.add("{was}\n\n")
    fates.grow_by(prose.split(was).pieces.size, each.fate)

    word = if each.fate is :kept { "Old{at}" } else { "New{at}" }
    now = "{respaced(each.opening)}{word} {respaced(each.ending)}".replace("\n\u{a0}\n", "\n")
    if each.fate is not :deleted { revised.add("{now}\n\u{a0}\n") }
  }

  before = reviewed(text)
  var paired = copy before
  _ = catch_up(edit paired, :left, revised)
  expect paired.text(:left) == revised
  after = paired.pairings.filter(pair => not pair.right.is_empty())
  for at, fate in fates {
    if fate is :kept {
      expect substance(after[at]) == substance(before.pairings[at])
    }
  }
}

// The pairings, and the outstanding ones, once a text that's paired with itself has been revised.
fn outcome(text: Str, revised: Str) -> Text {
  var paired = Alignment.of(text, text)
  _ = catch_up(edit paired, :left, revised)
  "{outline(paired)}:{outstanding.positions(paired).map(at => " {at}").join("")}"
}

test "an unchanged paragraph keeps its own sentences, whatever is repeated or moved around it" {
  expect outcome("Free. Cod.\n\nFree. Eel.", "Free. Eel.") == "1-1 1-1 1-1 1-1: 0 1"
  expect outcome("Free. Cod.\n\nFree.", "Free.") == "1-1 1-1 1-1: 0 1"
  expect outcome("Ray. Cod. Eel.\n\nPart 2\n\nDab.", "Ray.\n\nPart 2\n\nCod. Eel. Dab.")
    == "1-1 1-1 1-1 1-1 1-0 1-0 1-1: 1 2 4 5"
  expect outcome("Free.\n\nCod. Free.\n\nOld", "Free. Cod.\n\nFree.\n\nNew") == "1-1 1-1 1-1 1-1: 3"
}

test "in a paragraph that's both rewrapped and reworded, only the new words make a mark" {
  text = "Each Party pays 500 francs. Each Party may leave."
  expect outcome(text, text.replace(" ", "\n").replace("francs", "euros")) == "1-1 1-1: 0"
  expect outcome(text, text.replace(" ", "\n").replace("500", "900")) == "1-1 1-1: 0"

  // A break just before a new word divides as it would in any file, but marks no other partner.
  expect outcome(text, text.replace(" ", "\n").replace("500", "Thousand")) == "1-1 1-0 1-1: 0 1"
  expect outcome(text, "Each Party votes. {text.replace(" ", "\n")}") == "1-0 1-1 1-1: 0"
}

test "new words aren't taken for new spacing, and nor is a gap that's closed or opened" {
  expect outcome("Part 1\nThe Board meets.", "Part 1 The Board\nThe Board sits.") == "1-1 1-1: 0 1"
  expect outcome("Take 14\u{a0}500.", "Take 14500.") == "1-1: 0"
  expect outcome("It is nowhere.", "It is now\nhere.") == "1-1: 0"
  expect outcome("Part 1\n2 ships", "Part 12 ships") == "1-1 1-1: 0 1"
}

test "a no-break space after a sentence is still in the gap when the file is read again" {
  var paired = Alignment.of(english, french)
  for typed in ["完。\u{a0}", "and so"] {
    editing.write(edit paired, Place { at: 5, side: :left }, typed)
  }

  saved = copy paired
  expect catch_up(edit paired, :left, saved.text(:left)) == 0 and paired == saved
}

test "an acceptance outlasts a change elsewhere that keeps the pairing's sentences and figures" {
  right = "Sont visés les navires de plus de 12 mètres. Le délai est de 60 jours."
  var paired = Alignment.of("Vessels over 12 metres report within 30 days.", right)
  paired.set_acceptance(0, true)
  (revised, is_kept) = each(
    ("Titre\n\n{right.replace("navires", "bateaux")}", true),
    (right.replace("12 mètres", "60 mètres").replace("60 jours", "12 jours"), true),
    (right.replace("12", "15"), false),
    (right.replace("Le délai", "Sans exception. Le délai"), false),
  )
  _ = catch_up(edit paired, :right, revised)
  expect paired.pairings.any(pair => pair.is_accepted) == is_kept
}

test "an acceptance ends if its pairing loses one sentence elsewhere, though it gains another" {
  var paired = Alignment.of("Take five.", "Oui. Prenez 5 kilos. Vite.")
  picking.pin(edit paired, paired.places(:left) + paired.places(:right))
  paired.set_acceptance(0, true)
  _ = catch_up(edit paired, :right, "Prenez 5 kilos. Non. Vite.")
  expect outline(paired) == "1=4" and paired.pairings[0].has_figures_to_settle()
}

test "a line break beside a figure that was changed elsewhere only divides if there's a new stop" {
  var paired = Alignment.of("It needs 12 Parties.", "Il faut 12 Parties.")
  (revised, expected) = each(
    ("It needs\n18 Parties.", "1-1"),
    ("It needs 1,500\nParties.", "1-1"),
    ("It needs\n1 500\nParties.", "1-1"),
    ("It needs 18.\nParties.", "1-1 1-0"),
  )
  _ = catch_up(edit paired, :left, revised)
  expect outline(paired) == expected and paired.pairings[0].right[0].is_marked
}

// Each left sentence, with its Was wording and its partners, which have a ! if they're marked.
fn panes_of(paired: Alignment) -> List<(Text, Text?, Text)> {
  paired.pairings.flat_map(pair => {
    partners = pair.right.map(s => "{if s.is_marked { "!" } else { "" }}{s.text}").join(" ")
    pair.left.map(s => (s.text, s.agreed, partners))
  })
}

const provisions: List<Text> = [
  "Reports are public.",
  "Fees are due in March.",
  "Appeals are free.",
]

const dispositions: List<Text> = [
  "Les rapports sont publics.",
  "Les droits sont dus en mars.",
  "Les recours sont gratuits.",
]

const observers: List<Text> = ["Observers may attend."]

// Puts each provision in place of the % of `form`, and its number in place of the #.
fn numbered(form: Str, texts: [Text]) -> Text {
  List.filled_by(texts.size, at => form.replace("#", "{at + 1}").replace("%", texts[at])).join("")
}

const article_form = "Article #\n\n%\n\n"

test "an article that's added elsewhere leaves the renumbered ones their partners" {
  var paired =
    Alignment.of(numbered(article_form, provisions), numbered(article_form, dispositions))
  _ = catch_up(edit paired, :left, numbered(article_form, observers + provisions))
  expect panes_of(paired).filter(row => not row.0.starts_with("Article")) == [
    (observers[0], "", ""),
    (provisions[0], none, dispositions[0]),
    (provisions[1], none, dispositions[1]),
    (provisions[2], none, dispositions[2]),
  ]
}

test "so does one numbered paragraph that's added while another is dropped" {
  var paired = Alignment.of(numbered("#. %\n", provisions), numbered("#. %\n", dispositions))
  _ = catch_up(edit paired, :left, numbered("#. %\n", observers + provisions[..2]))
  expect panes_of(paired) == [
    ("1. Observers may attend.", "", ""),
    ("2. Reports are public.", "1. Reports are public.", "!1. Les rapports sont publics."),
    ("3. Fees are due in March.", "2. Fees are due in March.", "!2. Les droits sont dus en mars."),
    ("", "3. Appeals are free.", "!3. Les recours sont gratuits."),
  ]
}

test "and so it is in a long text" {
  (form, count, added, dropped) =
    each((article_form, 200, 1, 0), ("#. %\n", 300, 1, 1), ("#. %\n", 100, 40, 0))
  own = List.filled_by(count, n => "The rule on cod{n} holds.")
  new = List.filled_by(added, n => "The rule on eel{n} holds.")
  var paired = Alignment.of(numbered(form, own), numbered(form, own))
  _ = catch_up(edit paired, :left, numbered(form, new + own[..count - dropped]))
  rows = panes_of(paired).filter(row => row.0.contains("cod"))
  expect rows.size == count - dropped
  for n, (text, was, partner) in rows {
    expect text.ends_with(own[n]) and partner.ends_with(own[n])
    expect if form == article_form {
      was is none and partner == text
    } else {
      partner == "!{was else ""}"
    }
  }
}

// How a provision is set out. A # is its number, an @ is that as a letter, and a % is its words.
table Form         | text: Str {
  heading          | "Article #\n\n%\n\n"
  tight_heading    | "Article #\n%\n"
  titled_heading   | "Article # – Fishing\n\n%\n\n"
  lettered_heading | "Annex @\n\n%\n\n"
  inserted_heading | "Article # bis\n\n%\n\n"
  short_heading    | "Art. 1.#\n\n%\n\n"
  chinese_heading  | "第#条\n\n%\n\n"
  reversed_heading | "#. cikk\n\n%\n\n"
  with_stock_words | "Article #\n\n%\n\nIt is final.\n\n"
  run_in_heading   | "Article #. %\n\n"
  number           | "#. %\n"
  long_number      | "100#. %\n\n"
  decimal          | "4.#\t%\n"
  letter           | "(@) %\n"
  two_labels       | "#. (a) %\n\n"
}

type Standing = kept | dropped | added

// Its words are its own, but may differ from the others' only by what looks like a heading's
// number.
fn words_of(at: Int, form: Form, has_number: Bool) -> Text {
  if has_number and form.text.contains("\n%") {
    "Clause {at}: it holds."
  } else {
    "The cod{at} rule holds."
  }
}

type Standings = List<Standing> where it.size <= 12

test "whatever is added and dropped elsewhere, each renumbered sentence keeps its own partner" (
  standings: Standings,
  form: Form,
  has_number: Bool,
  side: Side,
) {
  var text = "", revised = "", counts = (0, 0)
  for at, standing in standings {
    provision = form.text.replace("%", words_of(at, form, has_number))
    if standing is not :added {
      text.add(provision.replace("#", "{counts.0 + 1}").replace("@", "{Char(u8(65 + counts.0))}"))
      counts.0 += 1
    }

    if standing is not :dropped {
      revised.add(
        provision.replace("#", "{counts.1 + 1}").replace("@", "{Char(u8(65 + counts.1))}")
      )
      counts.1 += 1
    }
  }

  var paired = Alignment.of(text, text)
  _ = catch_up(edit paired, side, revised)
  expect paired.text(side) == revised
  for at, standing in standings {
    if standing is not :kept { continue }

    words = words_of(at, form, has_number)
    pair = paired.pairings.first_where(each => each.on(side).any(s => s.text.ends_with(words)))
      else panic("it's in the text")
    expect pair.left.size == 1 and pair.right.size == 1
    (own, partner) = (pair.on(side)[0], pair.on(side.other())[0])
    expect partner.text.ends_with(words) and partner.is_marked == (own.text != partner.text)
    expect own.agreed == if partner.is_marked { some(partner.text) } else { none }
  }
}

test "a sentence that's moved far doesn't cost the renumbered ones their partners" {
  own = List.filled_by(6, n => "The rule on cod{n} holds.")
  var paired = Alignment.of(numbered(article_form, own), numbered(article_form, own))
  _ = catch_up(edit paired, :left, numbered(article_form, own[1..] + own[..1]))
  expect own[1..].all(words => panes_of(paired).has((words, none, words)))
}

test "a heading that's unchanged isn't taken for a renumbered one that was deleted before it" {
  expect outcome("Cod. Part 1\n\nPart 2", "Cod. Part 2") == "1-1 1-1 1-1: 1"
}
