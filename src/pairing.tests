fn plain(text: Str) -> Sentence { Sentence { space: " ", text } }

fn piece(text: Str) -> Piece { Piece { space: " ", text } }

fn one_to_two() -> Pairing { Pairing.of([plain("A and b.")], [plain("A."), plain("B.")]) }

test "an edit marks every partner, and remembers what was agreed" {
  pair = one_to_two().rewritten(:left, 0, piece("A or b.")).rewritten(:left, 0, piece("Neither."))
  expect pair.left == [Sentence { space: " ", text: "Neither.", agreed: "A and b." }]
  expect pair.right.all(sentence => sentence.is_marked and not sentence.is_changed())
}

test "wrapping a sentence differently isn't a change" {
  expect not one_to_two().rewritten(:left, 0, piece("A and\nb.")).needs_review()
}

test "neither editing the partner nor typing the old words clears a mark" {
  edited = one_to_two().rewritten(:right, 1, piece("C."))
  expect edited.rewritten(:left, 0, piece("A and c.")).left[0].is_marked
  expect edited.rewritten(:right, 1, piece("B.")).left[0].is_marked
}

test "adding or deleting a sentence marks its partner" {
  expect one_to_two().with_added(:right, 2, piece("C.")).left[0].is_marked
  expect one_to_two().rewritten(:right, 0, piece("")).left[0].is_marked
}

test "confirming clears the marks, and drops what was deleted" {
  pair = one_to_two().rewritten(:right, 0, piece("")).rewritten(:left, 0, piece("B!"))
  expect pair.confirmed() == Pairing.of([plain("B!")], [plain("B.")])
  expect Pairing.of([plain("A.")], []).rewritten(:left, 0, piece("")).confirmed() is none
}
