fn sentences(text: Str) -> List<Text> { split(text).pieces.map(piece => piece.text) }

test "a sentence ends at its stop, with any closing quote" {
  expect sentences("It ends. Does it? Yes!") == ["It ends.", "Does it?", "Yes!"]
  expect sentences(`Call it "the Area." It is.`) == [`Call it "the Area."`, "It is."]
  expect sentences("On dit « la Zone. » Elle est.") == ["On dit « la Zone. »", "Elle est."]
  expect sentences("本条约有效。“可以退出。”完。") == ["本条约有效。", "“可以退出。”", "完。"]
  expect sentences("It ends in 2030. Then it lapses.").size == 2
}

test "abbreviations, initials and numbers don't end a sentence" {
  text = each(
    "See art. 5 and Annex No. 2.",
    "M. Dupont signs the U.N. Charter (cf. Part 2).",
    "1. The rate is 2.5 per cent.",
    "Article 12. Entry into force",
    "IV. Final clauses",
    "Es gilt ab dem 3. Mai 2027.",
    "Ships, boats etc. are covered.",
  )
  expect sentences(text) == [text]
}

test "a heading and each item of a list stand alone" {
  expect sentences("Article 1\nScope\n\nIt covers:\n(a) ships; and\nb) boats;\nrafts.")
    == ["Article 1", "Scope", "It covers:", "(a) ships; and", "b) boats;", "rafts."]
}

test "each row of a table stands alone, and so does the line after it" {
  row = "Atlantic cod (Gadus morhua)\tNorthern Strait, zone 4\tTrawl\t14 500"
  expect sentences("{row}\n{row}\nhake    300\n{row}\nIn tonnes")
    == [row, row, "hake    300", row, "In tonnes"]
}

test "a wrapped line doesn't end its sentence" {
  expect sentences("The Parties\nshall meet.").size == 1
  expect sentences(
    "The Parties shall send their reports to the Secretariat of the United\r\nNations."
  ).size == 1
  expect sentences(
    "1.\tThe Parties shall send their reports to the Secretariat of the United\n\tNations."
  ).size == 1
  expect wording("The Parties\r\n  shall meet.") == "The Parties shall meet."
}

test has_same_words {
  "Article 4\tReports", " Article\u{a0}4\r\n\u{3000}Reports\u{feff}" => true
  "14\t500", "14500"     => false
  "now here", "no where" => false
  "It ends.", "It ends"  => false
}

test "an empty text has no sentences" {
  expect sentences(each("", " \n", "\u{feff}", "\u{a0}\n\u{2009}")) == []
}

test "splitting any text loses nothing" (text: Text) { expect split(text).text() == text }

type Token = Int where 0 <= it < 14

test "splitting loses nothing, and makes no blank sentence, whatever the punctuation" (
  picks: List<Token>,
) {
  tokens = ["It", "is", ".", " ", "\n", "\r\n", "。", "»", "1", "art", "\u{feff}", "\t", "(a)", "é"]
  text = picks.map(pick => tokens[pick]).join("")
  expect split(text).text() == text
  expect sentences(text).all(sentence => not wording(sentence).is_empty())
}
