table Token | text: Str {
  digit     | "٢"
  hundreds  | "500"
  comma     | ","
  space     | " "
  wrap      | " \r\n"
  no_break  | "\u{a0}"
  word      | "é"
}

fn sentence_of(tokens: [Token]) -> Text { "Voir {tokens.map(token => Text(token.text)).join("")}." }

test "picking out a reworded sentence's figures colors just those, and changes no letter" (
  was: List<Token>,
  now: List<Token>,
) {
  changed = Sentence { space: " ", text: sentence_of(now), agreed: sentence_of(was) }
  unmatched = Pairing.of([changed], [Sentence { space: " ", text: "See 500." }]).unmatched(:left)[0]
  runs = picked_out(styled(changed), unmatched, :red)
  expect runs.map(run => run.text).join("") == prose.wording(changed.text)
  expect runs.filter(run => run.style.color == :red).map(run => run.text).join("")
    == unmatched.map(figure => figure.written).join("")
}
