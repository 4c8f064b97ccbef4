fn plain(text: Str) -> Sentence { Sentence { space: " ", text } }

fn piece(text: Str) -> Piece { Piece { space: " ", text } }

// The change is numbered by its sentence.
fn Pairing.typed(self, side: Side, index: Size, text: Str) -> Pairing {
  @rewritten(side, index, piece(text), 1 + 2 * index + Int(side))
}

fn one_to_two() -> Pairing { Pairing.of([plain("A and b.")], [plain("A."), plain("B.")]) }

test "an edit marks every partner, and remembers what was agreed" {
  pair = one_to_two().typed(:left, 0, "A or b.").typed(:left, 0, "Neither.")
  expect pair.left == [Sentence { space: " ", text: "Neither.", agreed: "A and b.", change: 1 }]
  expect pair.right.all(sentence => sentence.is_marked and not sentence.is_changed())
}

test "wrapping a sentence differently isn't a change" {
  expect not one_to_two().typed(:left, 0, "A and\nb.").needs_review()
}

test "neither editing the partner nor typing the old words clears a mark" {
  edited = one_to_two().typed(:right, 1, "C.")
  expect edited.typed(:left, 0, "A and c.").left[0].is_marked
  expect edited.typed(:right, 1, "B.").left[0].is_marked
}

test "adding or deleting a sentence marks its partner" {
  expect one_to_two().with_added(:right, 2, piece("C."), 1).left[0].is_marked
  expect one_to_two().typed(:right, 0, "").left[0].is_marked
}

test "confirming clears the marks, and drops what was deleted" {
  pair = one_to_two().typed(:right, 0, "").typed(:left, 0, "B!")
  expect pair.confirmed() == Pairing.of([plain("B!")], [plain("B.")])
  expect Pairing.of([plain("A.")], []).typed(:left, 0, "").confirmed() is none
}

fn unmatched_on(pair: Pairing, side: Side) -> List<Text> {
  pair.unmatched(side).flat_map(found => found.map(figure => figure.written))
}

test "of repeated figures, the later ones are the unmatched" {
  pair =
    Pairing.of([plain("Pay 1,500."), plain("Then 7, 1500 or 1\n500.")], [plain("Payez 1.500.")])
  expect unmatched_on(pair, :left) == ["7", "1500", "1 500"] and unmatched_on(pair, :right) == []
}

test "a deleted sentence's figures don't count, and a side with none left isn't compared" {
  pair = Pairing.of([plain("Take 5.")], [plain("Prenez 5."), plain("Ou 6.")])
  expect pair.tally.differs() and not pair.typed(:right, 1, "").tally.differs()
  expect not pair.typed(:left, 0, "").tally.differs()
  expect unmatched_on(Pairing.of([plain("Take 5.")], []), :left) == []
}

type Digit = Int where 1 <= it <= 3
type Digits = List<Digit> where it.size <= 3
type Clauses = List<Digits> where 1 <= it.size <= 2

test "figures differ unless both sides have each as often, in any sentence or order" (
  sides: [Clauses; 2],
) {
  texts = sides.map(side => side.map(digits => plain("See {digits}.")))
  pair = Pairing.of(texts[0], texts[1])
  (left, right) = (sides[0].flat_map(digits => digits), sides[1].flat_map(digits => digits))
  var differs = false
  for digit in 1..=3 {
    excess = left.count(each => each == digit) - right.count(each => each == digit)
    expect unmatched_on(pair, :left).count(each => each == "{digit}") == max(excess, 0)
    expect unmatched_on(pair, :right).count(each => each == "{digit}") == max(-excess, 0)
    differs = differs or excess != 0
  }

  expect pair.has_figures_to_settle() == differs
}

fn with_accepted_figures() -> Pairing {
  Pairing.of([plain("Pay 1,500 in two parts.")], [plain("Payez 1 500 en 2 fois."), plain("Vite.")])
    .with_acceptance(true)
}

test "an acceptance lasts while the figures are the same, in any order or form" {
  pair = with_accepted_figures()
  expect pair.typed(:right, 0, "En ２ fois, payez 1500.").confirmed()?.is_accepted == true
  expect pair.respaced(:right, 0, piece("Payez 1\n500 en 2 fois.")).is_accepted
  expect pair.with_pin(true).is_accepted
}

test "an acceptance ends if a matched figure changes, or a sentence comes or goes" {
  pair = with_accepted_figures()
  expect not pair.typed(:left, 0, "Pay 1,600 in two parts.").is_accepted
  expect not pair.with_added(:left, 1, piece("Soon."), 1).is_accepted

  shorter = pair.typed(:right, 1, "")
  expect not shorter.is_accepted and shorter.with_acceptance(true).confirmed()?.is_accepted == true
  expect not shorter.with_acceptance(true).typed(:right, 1, "Vite.").is_accepted
}

test "an acceptance ends if a heading stops being one, since it loses its figure" {
  pair = Pairing.of([Sentence { space: "\n", text: "Part II" }], [plain("Titre 3")])
  expect pair.with_acceptance(true).respaced(:left, 0, piece("Part II")).has_figures_to_settle()
}
