import ./outstanding
import ./picking
import ./tests/samples { Scraps, english, french, outline, some_place, text_from }

test "a sentence that was reworded elsewhere marks its partner, and keeps its pin" {
  var paired = Alignment.of(english, french)
  paired.set_pin(4, true)
  expect catch_up(edit paired, :left, english.replace("90", "60")) == 1
  expect outline(paired) == "1-1 1-1 1-2 1-1 1=1 1-1" and outstanding.positions(paired) == [4]
  expect paired.pairings[4].right[0].is_marked
}

test "sentences that were added and deleted elsewhere are outstanding" {
  var paired = Alignment.of(english, french)
  revised =
    "Titre\n\n{french}".replace("Une", "Nul ne part. Une").replace(" Ses dettes subsistent.", "")
  expect catch_up(edit paired, :right, revised) == 3
  expect outline(paired) == "0-1 1-1 1-1 1-2 1-1 0-1 1-1 1-1"
  expect outstanding.positions(paired) == [0, 5, 7] and paired.text(:right) == revised
}

test "new line breaks and line endings mark nothing" {
  var paired = Alignment.of(english, french)
  rewrapped = english.replace("year, and", "year,\nand").replace("\n", "\r\n")
  expect catch_up(edit paired, :left, rewrapped) == 0
  expect outstanding.positions(paired) == [] and paired.text(:left) == rewrapped
}

test "the mark stays if the old words are put back elsewhere" {
  var paired = Alignment.of(english, french)
  _ = catch_up(edit paired, :left, english.replace("90", "60"))
  _ = catch_up(edit paired, :left, english)
  expect outstanding.positions(paired) == [4]
}

type Token = Int where 0 <= it < 6

fn text_of(picks: [Token]) -> Text {
  tokens = ["Yes. ", "No. ", "Take 5. ", "Article 1\n", "\n\n", "and "]
  picks.map(pick => tokens[pick]).join("")
}

test "any revision is taken in exactly, and leaves the other text alone" (
  other: List<Token>,
  versions: List<List<Token>>,
  side: Side,
) {
  var paired = Alignment.of(text_of(other), text_of(other))
  for version in versions {
    _ = catch_up(edit paired, side, text_of(version))
    expect paired.text(side) == text_of(version) and paired.text(side.other()) == text_of(other)
    if prose.wording(text_of(version)) != prose.wording(text_of(other)) {
      expect paired.pairings.any(pair => pair.needs_review())
    }
  }
}

data Round { side: Side, choice: u8, typed: Scraps, elsewhere: Scraps }

type Rounds = List<Round> where it.size <= 4

// If it weren't exact, the next save would rewrite a text that nobody had edited here.
test "an awkward revision is taken in byte for byte, whatever was edited here before" (
  left: Scraps,
  right: Scraps,
  rounds: Rounds,
) {
  var paired = Alignment.of(text_from(left), text_from(right))
  for round in rounds {
    if some_place(paired, round.side, round.choice) is some(place) {
      editing.write(edit paired, place, text_from(round.typed))
    }

    // What's saved here is no change when it's read again.
    saved = copy paired
    expect catch_up(edit paired, round.side, saved.text(round.side)) == 0
    expect paired.text(round.side) == saved.text(round.side)
    expect outstanding.positions(paired) == outstanding.positions(saved)

    _ = catch_up(edit paired, round.side, text_from(round.elsewhere))
    expect paired.text(round.side) == text_from(round.elsewhere)
  }
}

test "rewording any sentences elsewhere marks their partners and no others" (
  is_reworded: [Bool; 6],
) {
  clauses = List.filled_by(6, at => "Clause {at} covers {"many ".repeat(at)}ships.")
  var paired = Alignment.of(clauses.join(" "), clauses.join(" "))
  revised = List.filled_by(6, at => if is_reworded[at] {
    clauses[at].replace("ships", "boats")
  } else {
    clauses[at]
  })

  expect catch_up(edit paired, :left, revised.join(" ")) == is_reworded.count(each => each)
  expect paired.pairings.map(pair => pair.right[0].is_marked) == is_reworded
}

test "an acceptance outlasts a change elsewhere that keeps the pairing's sentences and figures" {
  right = "Sont visés les navires de plus de 12 mètres. Le délai est de 60 jours."
  var paired = Alignment.of("Vessels over 12 metres report within 30 days.", right)
  paired.set_acceptance(0, true)
  (revised, is_kept) = each(
    ("Titre\n\n{right.replace("navires", "bateaux")}", true),
    (right.replace("12 mètres", "60 mètres").replace("60 jours", "12 jours"), true),
    (right.replace("12", "15"), false),
    (right.replace("Le délai", "Sans exception. Le délai"), false),
  )
  _ = catch_up(edit paired, :right, revised)
  expect paired.pairings.any(pair => pair.is_accepted) == is_kept
}

test "an acceptance ends if its pairing loses one sentence elsewhere, though it gains another" {
  var paired = Alignment.of("Take five.", "Oui. Prenez 5 kilos. Vite.")
  picking.pin(edit paired, paired.places(:left) + paired.places(:right))
  paired.set_acceptance(0, true)
  _ = catch_up(edit paired, :right, "Prenez 5 kilos. Non. Vite.")
  expect outline(paired) == "1=4" and paired.pairings[0].has_figures_to_settle()
}
