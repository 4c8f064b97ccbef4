import ./tests/samples { english, french, outline }

test "a treaty is paired, with one sentence matching two" {
  expect outline(Alignment.of(english, french)) == "1-1 1-1 1-2 1-1 1-1 1-1"
}

test "any two texts come back byte for byte" (left: Text, right: Text) {
  paired = Alignment.of(left, right)
  expect paired.text(:left) == left and paired.text(:right) == right
}

test "confirming one pairing leaves the marks of another" {
  var paired = Alignment.of(english, french)
  paired.rewrite(Place { at: 1, side: :left }, Piece { space: "\n\n", text: "No catch." })
  paired.rewrite(Place { at: 5, side: :right }, Piece { space: " ", text: "" })
  paired.confirm(1)
  expect paired.pairings.map(pair => pair.needs_review())
    == [false, false, false, false, false, true]
  expect paired.text(:right) == french.replace(" Ses dettes subsistent.", "")
}

test "realigning mends a break, unless a pin is in the way" {
  var paired = Alignment.of(english, french)
  paired.break_up(2)
  paired.break_up(1)
  expect outline(paired) == "1-1 1-0 0-1 1-0 0-1 0-1 1-1 1-1 1-1"
  paired.set_pin(1, true)
  paired.realign()
  expect outline(paired) == "1-1 1=0 0-1 1-2 1-1 1-1 1-1"
  paired.set_pin(1, false)
  paired.realign()
  expect paired == Alignment.of(english, french)
}

test "marks outlast breaking and realigning, and a new partner is marked too" {
  var paired = Alignment.of(english, french)
  paired.break_up(1)
  paired.rewrite(Place { at: 1, side: :left }, Piece { space: "\n\n", text: "No." })
  expect not paired.pairings[2].needs_review()
  paired.realign()
  expect outline(paired) == "1-1 1-1 1-2 1-1 1-1 1-1" and paired.pairings[1].right[0].is_marked
  paired.break_up(1)
  expect paired.pairings[1].needs_review() and paired.pairings[2].needs_review()
}

test "a mark says which changes it's for, even once they're paired with others or confirmed" {
  var paired = Alignment.of("One.", "Un.")
  for text in ["Two.", "Six."] {
    paired.rewrite(Place { at: 0, side: :left }, Piece { space: "\n\n", text })
  }

  paired.break_up(0)
  paired.confirm(0)
  paired.realign()
  expect paired.pairings[0].right[0].marked_for == [1]
  paired.rewrite(Place { at: 0, side: :left }, Piece { space: "\n\n", text: "Ten." })
  expect paired.pairings[0].left[0].change == 2 and paired.pairings[0].right[0].marked_for == [1, 2]
}
