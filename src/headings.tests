// The two tables atop headings.stet.
import ./numbering { unnumbered }

test "each of the three readings of a heading keeps its own answers" {
  (text, number, is_heading, words) = each<(Str, Int?, Bool, Str)>(
    ("Article 5", 5, true, "Article"),
    ("Article 5 bis", none, true, "Article"),
    ("Annex A", none, true, "Annex"),
    ("Annex C", 100, true, "Annex"),
    ("By 2030 Parties shall report.", 2030, false, "By 2030 Parties shall report."),
    ("Draft Article 5.1", none, false, "Draft Article"),
  )
  expect HeadingNumber.of(text)?.value == number
  expect (Heading.of(text) is not none) == is_heading
  expect unnumbered(text) == words
}

test "each of the two readings of a label keeps its own answers" {
  (labels, begins_item, is_numbering) = each(
    ("(b) 2. iv. •", true, true),
    ("4.2 1002. B. （一）", false, true),
    ("(xxxviii)", true, false),
  )
  for label in labels.words() {
    expect prose.is_label(label) == begins_item
    expect (unnumbered("{label} cod and hake") == "cod and hake") == is_numbering
  }
}
