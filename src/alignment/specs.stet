// The terms that claims about an alignment are stated in. Only claims use these.
part of alignment

pub spec fn reading(pairings: [Frozen<Pairing>], side: Side) -> [Sentence] {
  pairings.flat_map(pair => if side is :left { pair.left } else { pair.right })
}

// For each sentence of the reading, whether it has a partner that has been changed.
pub spec fn causes(pairings: [Frozen<Pairing>], side: Side) -> [Bool] {
  pairings.flat_map(pair => match side {
    :left => pair.left.map(_ => pair.right.any(partner => partner.agreed is not none))
    :right => pair.right.map(_ => pair.left.any(partner => partner.agreed is not none))
  })
}

// This side of the pairings reads as `text`, sentence for sentence. No mark has been lost, and a
// sentence has only gained one if it's now paired with a changed sentence.
pub spec fn reads_as(pairings: [Frozen<Pairing>], side: Side, text: [Sentence]) -> Bool {
  keeps(text, reading(pairings, side)) and every i in 0..text.size {
    reading(pairings, side)[i] == text[i] or causes(pairings, side)[i]
  }
}

pub spec fn regroups(before: [Frozen<Pairing>], after: [Frozen<Pairing>]) -> Bool {
  reads_as(after, :left, reading(before, :left))
    and reads_as(after, :right, reading(before, :right))
}

// Each pinned pairing in order, with how many sentences of each text come before it.
pub spec fn pins(pairings: [Frozen<Pairing>]) -> [(Int, Int, Pairing)] {
  last = pairings.last() else return []
  before = pairings[..pairings.size - 1]
  if not last.is_pinned { return pins(before) }
  pins(before) + [(reading(before, :left).size, reading(before, :right).size, last.value)]
}

// Just one of the pairings is pinned, and it has just these sentences of each text.
pub spec fn is_pinned_once(pairings: [Frozen<Pairing>], left: Span, right: Span) -> Bool {
  pairings.count(pair => pair.is_pinned) == 1 and every at, pair in pairings {
    if pair.is_pinned {
      reading(pairings[..at], :left).size == left.start
        and pair.left.size == left.end - left.start
        and reading(pairings[..at], :right).size == right.start
        and pair.right.size == right.end - right.start
    }
  }
}

// What one text's file should hold.
pub spec fn contents(paired: Alignment, side: Side) -> [u8] {
  prose.joined(pairing.written(reading(paired.pairings, side)), paired.margins(side))
}

pub spec fn has_same_texts(before: Alignment, after: Alignment) -> Bool {
  contents(after, :left) == contents(before, :left)
    and contents(after, :right) == contents(before, :right)
}

// This side has just the sentences and the spacing of `text`, in order, with no change and no mark.
spec fn is_fresh(paired: Alignment, side: Side, text: Prose) -> Bool {
  paired.margins(side) == text.margins
    and reading(paired.pairings, side) == text.pieces.map(piece => {
      Sentence { space: piece.space, text: piece.text, agreed: none, is_marked: false }
    })
}

pub spec fn differ_only_at(before: [Frozen<Pairing>], after: [Frozen<Pairing>], at: Int) -> Bool {
  before.size == after.size and every i in 0..before.size { i == at or after[i] == before[i] }
}

// All that there is to each pairing, but for the spacing that its deleted sentences remember.
pub spec fn but_for_surroundings(
  pairings: [Frozen<Pairing>],
) -> [(Bool, Bool, [Sentence], [Sentence])] {
  pairings.map(
    pair => (
      pair.is_pinned,
      pair.is_accepted,
      pair.left.map(s => Sentence { ..s, surroundings: none }),
      pair.right.map(s => Sentence { ..s, surroundings: none }),
    )
  )
}

// `after` is `before` with one pairing confirmed, and every other one as it was.
pub spec fn confirms(before: [Frozen<Pairing>], after: [Frozen<Pairing>], at: Size) -> Bool {
  but_for_surroundings(after) == but_for_surroundings(match before[at].confirmed() {
    some(agreed) => before[..at] + [Frozen.of(agreed)] + before[at + 1..]
    none => before.without(at)
  })
}

// The same pairings, with the same sentences, marks and pins.
pub spec fn differ_only_in_acceptances(
  before: [Frozen<Pairing>],
  after: [Frozen<Pairing>],
) -> Bool {
  before.size == after.size and every i in 0..before.size {
    after[i].left == before[i].left
      and after[i].right == before[i].right
      and after[i].is_pinned == before[i].is_pinned
  }
}
