import ./samples { english, french, outline }

test "a treaty is paired, with one sentence matching two" {
  expect outline(Alignment.of(english, french)) == "1-1 1-1 1-2 1-1 1-1 1-1"
}

test "any two texts come back byte for byte" (left: Text, right: Text) {
  paired = Alignment.of(left, right)
  expect paired.text(:left) == left and paired.text(:right) == right
}

test "confirming one pairing leaves the marks of another" {
  var paired = Alignment.of(english, french)
  paired.rewrite(Place { at: 1, side: :left }, Piece { space: "\n\n", text: "No catch." })
  paired.rewrite(Place { at: 5, side: :right }, Piece { space: " ", text: "" })
  paired.confirm(1)
  expect paired.pairings.map(pair => pair.needs_review())
    == [false, false, false, false, false, true]
  expect paired.text(:right) == french.replace(" Ses dettes subsistent.", "")
}
