// Which sentence another program changed, when they repeat, move or are renumbered.
import ./alignment { Alignment }
import ./outside { catch_up }
import ./outstanding
import ./pairing { Side }
import ./tests/samples { outcome, outline }

test "rewording the first of three equal sentences marks its own partner" {
  tariff = "Duties\n\nFree.\nFree.\nFree.\nIt ends in 2030."
  var paired = Alignment.of(tariff, "Droits\n\nUn.\nDeux.\nTrois.\nIl finit en 2030.")
  revised = "Duty\n\nTaxed.\nFree.\nFree.\nIt ends in 2040."
  expect catch_up(edit paired, :left, revised) == 3
  expect outline(paired) == "1-1 1-1 1-1 1-1 1-1" and outstanding.positions(paired) == [0, 1, 4]
}

table Stock | text: Str {
  free      | "Free."
  reserved  | "Reserved."
}

// A clause has stock words, or else words of its own.
data Clause { stock: Stock?, is_reworded: Bool }

type Clauses = List<Clause> where it.size <= 10

test "rewording marks just the right partners, however often the sentences repeat" (
  clauses: Clauses,
  has_new_title: Bool,
  side: Side,
) {
  var text = "", revised = if has_new_title { "Title\n\nPreamble\n\n" } else { "Preamble\n\n" }
  for at, clause in clauses {
    words = "{clause.stock?.text else "Clause {at} holds."}\n"
    text.add(words)
    revised.add(if clause.is_reworded { "Clause {at} is new.\n" } else { words })
  }

  var paired = Alignment.of("Preamble\n\n{text}", "Preamble\n\n{text}")
  _ = catch_up(edit paired, side, revised)
  partners = paired.pairings.flat_map(pair => pair.on(side.other()))
  expect partners[1..].map(partner => partner.is_marked) == clauses.map(each => each.is_reworded)
  expect paired.pairings.size == clauses.size + if has_new_title { 2 } else { 1 }
}

test "an unchanged paragraph keeps its own sentences, whatever is repeated or moved around it" {
  expect outcome("Free. Cod.\n\nFree. Eel.", "Free. Eel.") == "1-1 1-1 1-1 1-1: 0 1"
  expect outcome("Free. Cod.\n\nFree.", "Free.") == "1-1 1-1 1-1: 0 1"
  expect outcome("Ray. Cod. Eel.\n\nPart 2\n\nDab.", "Ray.\n\nPart 2\n\nCod. Eel. Dab.")
    == "1-1 1-1 1-1 1-1 1-0 1-0 1-1: 1 2 4 5"
  expect outcome("Free.\n\nCod. Free.\n\nOld", "Free. Cod.\n\nFree.\n\nNew") == "1-1 1-1 1-1 1-1: 3"
}

// Each left sentence, with its Was wording and its partners, which have a ! if they're marked.
fn panes_of(paired: Alignment) -> List<(Text, Text?, Text)> {
  paired.pairings.flat_map(pair => {
    partners = pair.right.map(s => "{if s.is_marked { "!" } else { "" }}{s.text}").join(" ")
    pair.left.map(s => (s.text, s.agreed, partners))
  })
}

const provisions: List<Text> = [
  "Reports are public.",
  "Fees are due in March.",
  "Appeals are free.",
]

const dispositions: List<Text> = [
  "Les rapports sont publics.",
  "Les droits sont dus en mars.",
  "Les recours sont gratuits.",
]

const observers: List<Text> = ["Observers may attend."]

// Puts each provision in place of the % of `form`, and its number in place of the #.
fn numbered(form: Str, texts: [Text]) -> Text {
  List.filled_by(texts.size, at => form.replace("#", "{at + 1}").replace("%", texts[at])).join("")
}

const article_form = "Article #\n\n%\n\n"

test "an article that's added elsewhere leaves the renumbered ones their partners" {
  var paired =
    Alignment.of(numbered(article_form, provisions), numbered(article_form, dispositions))
  _ = catch_up(edit paired, :left, numbered(article_form, observers + provisions))
  expect panes_of(paired).filter(row => not row.0.starts_with("Article")) == [
    (observers[0], "", ""),
    (provisions[0], none, dispositions[0]),
    (provisions[1], none, dispositions[1]),
    (provisions[2], none, dispositions[2]),
  ]
}

test "adding one numbered paragraph and dropping another elsewhere leaves the rest their partners" {
  var paired = Alignment.of(numbered("#. %\n", provisions), numbered("#. %\n", dispositions))
  _ = catch_up(edit paired, :left, numbered("#. %\n", observers + provisions[..2]))
  expect panes_of(paired) == [
    ("1. Observers may attend.", "", ""),
    ("2. Reports are public.", "1. Reports are public.", "!1. Les rapports sont publics."),
    ("3. Fees are due in March.", "2. Fees are due in March.", "!2. Les droits sont dus en mars."),
    ("", "3. Appeals are free.", "!3. Les recours sont gratuits."),
  ]
}

test "renumbering a long text elsewhere leaves each sentence its partner" {
  (form, count, added, dropped) =
    each((article_form, 200, 1, 0), ("#. %\n", 300, 1, 1), ("#. %\n", 100, 40, 0))
  own = List.filled_by(count, n => "The rule on cod{n} holds.")
  new = List.filled_by(added, n => "The rule on eel{n} holds.")
  var paired = Alignment.of(numbered(form, own), numbered(form, own))
  _ = catch_up(edit paired, :left, numbered(form, new + own[..count - dropped]))
  rows = panes_of(paired).filter(row => row.0.contains("cod"))
  expect rows.size == count - dropped
  for n, (text, was, partner) in rows {
    expect text.ends_with(own[n]) and partner.ends_with(own[n])
    expect if form == article_form {
      was is none and partner == text
    } else {
      partner == "!{was else ""}"
    }
  }
}

// How a provision is set out. A # is its number, an @ is that as a letter, and a % is its words.
table Form         | text: Str {
  heading          | "Article #\n\n%\n\n"
  tight_heading    | "Article #\n%\n"
  titled_heading   | "Article # – Fishing\n\n%\n\n"
  lettered_heading | "Annex @\n\n%\n\n"
  inserted_heading | "Article # bis\n\n%\n\n"
  short_heading    | "Art. 1.#\n\n%\n\n"
  chinese_heading  | "第#条\n\n%\n\n"
  reversed_heading | "#. cikk\n\n%\n\n"
  with_stock_words | "Article #\n\n%\n\nIt is final.\n\n"
  run_in_heading   | "Article #. %\n\n"
  number           | "#. %\n"
  long_number      | "100#. %\n\n"
  decimal          | "4.#\t%\n"
  letter           | "(@) %\n"
  two_labels       | "#. (a) %\n\n"
}

type Standing = kept | dropped | added

// Its words are its own, but may differ from the others' only by what looks like a heading's
// number.
fn words_of(at: Int, form: Form, has_number: Bool) -> Text {
  if has_number and form.text.contains("\n%") {
    "Clause {at}: it holds."
  } else {
    "The cod{at} rule holds."
  }
}

type Standings = List<Standing> where it.size <= 12

test "whatever is added and dropped elsewhere, each renumbered sentence keeps its own partner" (
  standings: Standings,
  form: Form,
  has_number: Bool,
  side: Side,
) {
  var text = "", revised = "", counts = (0, 0)
  for at, standing in standings {
    provision = form.text.replace("%", words_of(at, form, has_number))
    if standing is not :added {
      text.add(provision.replace("#", "{counts.0 + 1}").replace("@", "{Char(u8(65 + counts.0))}"))
      counts.0 += 1
    }

    if standing is not :dropped {
      revised.add(
        provision.replace("#", "{counts.1 + 1}").replace("@", "{Char(u8(65 + counts.1))}")
      )
      counts.1 += 1
    }
  }

  var paired = Alignment.of(text, text)
  _ = catch_up(edit paired, side, revised)
  expect paired.text(side) == revised
  for at, standing in standings {
    if standing is not :kept { continue }

    words = words_of(at, form, has_number)
    pair = paired.pairings.first_where(each => each.on(side).any(s => s.text.ends_with(words)))
      else panic("it's in the text")
    expect pair.left.size == 1 and pair.right.size == 1
    (own, partner) = (pair.on(side)[0], pair.on(side.other())[0])
    expect partner.text.ends_with(words) and partner.is_marked == (own.text != partner.text)
    expect own.agreed == if partner.is_marked { some(partner.text) } else { none }
  }
}

test "a sentence that's moved far doesn't cost the renumbered ones their partners" {
  own = List.filled_by(6, n => "The rule on cod{n} holds.")
  var paired = Alignment.of(numbered(article_form, own), numbered(article_form, own))
  _ = catch_up(edit paired, :left, numbered(article_form, own[1..] + own[..1]))
  expect own[1..].all(words => panes_of(paired).has((words, none, words)))
}

test "a heading that's unchanged isn't taken for a renumbered one that was deleted before it" {
  expect outcome("Cod. Part 1\n\nPart 2", "Cod. Part 2") == "1-1 1-1 1-1: 1"
}
