import ./samples { english, french, outline }

test "a treaty is paired, with one sentence matching two" {
  expect outline(Alignment.of(english, french)) == "1-1 1-1 1-2 1-1 1-1 1-1"
}

test "any two texts come back byte for byte" (left: Text, right: Text) {
  paired = Alignment.of(left, right)
  expect paired.text(:left) == left and paired.text(:right) == right
}
