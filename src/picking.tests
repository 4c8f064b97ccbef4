import ./tests/samples { english, french, left, outline, right }

test "sentences of different pairings are pinned together, and realigning leaves them so" {
  var paired = Alignment.of(english, french)
  pin(edit paired, [right(5), left(4)])
  expect outline(paired) == "1-1 1-1 1-2 1-1 0-1 1=1 1-0"
  paired.realign()
  pinned = paired.pairings.filter(pair => pair.is_pinned)
  expect pinned.map(pair => (pair.left[0].text, pair.right[0].text))
    == [("A Party may withdraw after 90 days.", "Ses dettes subsistent.")]
  expect paired.text(:left) == english and paired.text(:right) == french
}

test "one sentence can be pinned to two, or to nothing" {
  var paired = Alignment.of(english, french)
  pin(edit paired, [left(4), left(5), right(4)])
  pin(edit paired, [right(2, 1)])
  expect outline(paired) == "1-1 1-1 1-1 0=1 1-1 2=1 0-1"
}

test "a pin that would cross another is refused" {
  var paired = Alignment.of(english, french)
  paired.set_pin(3, true)
  expect pin(edit paired, [left(2), right(each(3, 4))]) fails alignment.PinInTheWay {}
  expect outline(paired) == "1-1 1-1 1-2 1=1 1-1 1-1"
}
