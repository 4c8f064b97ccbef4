import ./alignment { Place }
import ./editing
import ./tests/samples { english, french }

const names: (Text, Text) = ("en.txt", "fr.txt")

test "texts that are in step have an empty list" {
  expect report(Alignment.of(english, french), names)
    == "Outstanding passages in en.txt and fr.txt: 0\n"
}

test "the list says where each passage is, and what happened to it" {
  var paired = Alignment.of(english, "\n{french}")
  editing.write(edit paired, Place { at: 1, side: :left }, "No catch is\nallowed.")
  editing.delete(edit paired, Place { at: 4, side: :right })
  paired.set_pin(4, true)
  _ = editing.add(edit paired, Place { at: 5, side: :right }, :paragraph, "Fait à Genève.")
  expect report(paired, names) == """
    Outstanding passages in en.txt and fr.txt: 3

    1. To review, in Article 1
      en.txt:3
        Changed: No catch is allowed.
        Was:     The catch is limited to 1,500 tonnes.
      fr.txt:4
        Review:  Les captures sont limitées à 1 500 tonnes.
      Figures differ: (none) | 1 500

    2. To review, in Article 2
      en.txt:8
        Review:  A Party may withdraw after 90 days.
      fr.txt:6
        Deleted: Une Partie peut se retirer après 90 jours.

    3. To review, in Article 2
      en.txt:8
        (nothing)
      fr.txt:10
        Added:   Fait à Genève.

    """
}

test "a sentence with no partner is listed until it's pinned" {
  var paired = Alignment.of("Alone.", "")
  expect report(paired, names).contains("1. No partner\n  en.txt:1\n    Text:    Alone.\n")
  paired.set_pin(0, true)
  expect positions(paired) == []
}

// Where the list says that its passages are.
fn listed_lines(paired: Alignment) -> Text {
  report(paired, names).words().filter(word => word.contains(".txt:"))[1..].join(" ")
}

test "the list's line numbers count wrapped lines and CR LF, and follow a deletion" {
  var paired = Alignment.of(
    samples.with_crlf(
      "Article 1\n\nReports are public.\n\nFees are due\nin March.\n\nNotice is 12 months.\n",
      true,
    ),
    "Article 1\n\nLes rapports sont publics.\n\nLes droits sont dus en mars.\n\n"
      + "Le préavis est de 18 mois.\n",
  )
  expect listed_lines(paired) == "en.txt:8 fr.txt:7"
  editing.delete(edit paired, samples.left(1))
  expect listed_lines(paired) == "en.txt:1 fr.txt:3 en.txt:6 fr.txt:7"
}

test "the list has each side's unmatched figures, as written and in order" {
  paired = Alignment.of(
    "The margin is 2.5 per cent.\n\nNotice takes 30 days and replies take 30 days.\n\n3. See articles 4 and 7.",
    "La marge est de 25 pour cent.\n\nLe préavis et les réponses prennent 30 jours.\n\n2. Voir les articles 7 et 5.",
  )
  expect positions(paired) == [0, 1, 2]
  expect report(paired, names).lines().filter(line => line.contains("Figures")) == [
    "  Figures differ: 2.5 | 25",
    "  Figures differ: 30 | (none)",
    "  Figures differ: 3; 4 | 2; 5",
  ]
}

test "a pin doesn't keep different figures off the list" {
  var paired = Alignment.of(samples.twelve_months, samples.eighteen_months)
  paired.set_pin(1, true)
  expect report(paired, names) == """
    Outstanding passages in en.txt and fr.txt: 1

    1. Different figures
      en.txt:1
        Text:    Notice is 12 months.
      fr.txt:1
        Text:    Le préavis est de 18 mois.
      Figures differ: 12 | 18

    """
}

const example_english: Str = embed "../examples/en.txt"
const example_french: Str = embed "../examples/fr.txt"

test "the example treaty only lacks one sentence" {
  paired = Alignment.of(example_english, example_french)
  expect positions(paired).map(at => paired.pairings[at].left[0].text)
    == ["Each Party shall report its catch every month."]
}

test "the list ends with the accepted passages, which it doesn't count" {
  var paired = Alignment.of(english.replace("1,500", "fifteen hundred"), french.replace("90", "60"))
  paired.set_acceptance(1, true)
  expect report(paired, names) == """
    Outstanding passages in en.txt and fr.txt: 1

    1. Different figures, in Article 2
      en.txt:7
        Text:    A Party may withdraw after 90 days.
      fr.txt:7
        Text:    Une Partie peut se retirer après 60 jours.
      Figures differ: 90 | 60

    Accepted differences in figures: 1

    1. Accepted, in Article 1
      en.txt:3
        Text:    The catch is limited to fifteen hundred tonnes.
      fr.txt:3
        Text:    Les captures sont limitées à 1 500 tonnes.
      Figures accepted: (none) | 1 500

    """
}

// The heading that the list gives for each sentence "It is N.", once those have been changed.
fn listed_headings(paragraphs: [Text]) -> List<Text> {
  text = paragraphs.join("\n\n")
  var paired = Alignment.of(text, text)
  for place in paired.places(:left) {
    if paired.sentence(place)?.text.starts_with("It is ") == true {
      editing.write(edit paired, place, "It has changed.")
    }
  }

  report(paired, names).lines().filter_map(line => {
    Text((try line.cut_text(". To review").1).trim_prefix(", in "))
  })
}

test "the list names an inserted article, a lettered annex, and no sentence that has a year" {
  own: List<Text> = ["Article 5", "Article 5 bis", "Annex A", "Annex C", "Annex D", "Article 6"]
  var paragraphs = List<Text>()
  for at, heading in own { paragraphs += [heading, "It is {at}."] }
  paragraphs.insert(paragraphs.size - 1, "By 2030 Parties shall report.")
  expect listed_headings(paragraphs) == own
}

// What follows a number, and whether that leaves it a heading's.
table Sequel  | text: Str                | is_heading: Bool {
  nothing     | ""                       | true
  stop        | "."                      | true
  title       | " Entry into force"      | true
  dash        | " – Reports are public." | true
  colon       | ": Reports are public."  | true
  tab         | "\tReports are public."  | true
  question    | " Who may sign?"         | true
  sentence    | " Parties shall report." | false
  quotation   | " Parties say \"no.\""   | false
  small_words | " shall apply"           | false
}

test "a passage is listed under the last line that has a heading's shape, whatever its number" {
  word = each("Article", "Приложение")
  number = each("5", "2030", "XIV", "premier", "A", "D", "Z", "Б")
  suffix = each("", " bis", " ter", "\u{a0}quater", "bis")
  if suffix == "bis" and not number.chars.all(char => char.is_digit()) { return }

  sequel = each(Sequel.all)
  line = "{word} {number}{suffix}{sequel.text}"
  expect listed_headings(["Part 1", line, "It is here."])
    == [if sequel.is_heading { prose.wording(line) } else { "Part 1" }]
}

test "a passage is listed under a heading that has its number first, or is in Chinese" {
  (line, is_heading) = each(
    ("5. cikk", true),
    ("A. melléklet", true),
    ("5 bis. cikk", true),
    ("第五条 生效", true),
    ("5 tonnes.", false),
    ("A licence", false),
    ("Annex AB", false),
    ("Article 5 terminates", false),
  )
  expect listed_headings(["Part 1", line, "It is here."])
    == [if is_heading { line } else { "Part 1" }]
}

test "a passage is listed under the right text's heading if the left has none" {
  paired = Alignment.of(
    "Final clauses\n\nNotice is 12 months.\n",
    "Annexe B\n\nLe préavis est de 18 mois.\n",
  )
  expect positions(paired) == [1]
  expect report(paired, names).lines().has("1. Different figures, in Annexe B")
}

test "an annex's letter and a bis leave figures as they were" {
  expect positions(Alignment.of("Annex A\n\nArticle IV bis", "Annexe B\n\nArticle VI bis")) == []
  expect positions(Alignment.of("Annex C", "Annexe 100")) == []
}
