// Lemmas about regrouping.
part of alignment

proof fn unpinned_adds_no_pins(pairings: [Frozen<Pairing>], stretch: [Frozen<Pairing>]) {
  require stretch.all(pair => not pair.is_pinned)
  claim pins(pairings + stretch) == pins(pairings)

  if stretch.size > 0 { unpinned_adds_no_pins(pairings, stretch[..stretch.size - 1]) }
}

proof fn stretch_keeps_pins(
  before: [Frozen<Pairing>],
  old_stretch: [Frozen<Pairing>],
  after: [Frozen<Pairing>],
  new_stretch: [Frozen<Pairing>],
) {
  require regroups(before, after) and pins(after) == pins(before)
  require regroups(old_stretch, new_stretch)
  require old_stretch.all(pair => not pair.is_pinned)
    and new_stretch.all(pair => not pair.is_pinned)
  claim regroups(before + old_stretch, after + new_stretch)
  claim pins(after + new_stretch) == pins(before + old_stretch)

  unpinned_adds_no_pins(before, old_stretch)
}

proof fn pin_stays_put(before: [Frozen<Pairing>], after: [Frozen<Pairing>], pin: Frozen<Pairing>) {
  require regroups(before, after) and pins(after) == pins(before)
  claim regroups(before + [pin], after + [pin]) and pins(after + [pin]) == pins(before + [pin])
}

proof fn has_a_cause_for_each(pairings: [Frozen<Pairing>], side: Side) {
  about causes(pairings, side)
  claim causes(pairings, side).size == reading(pairings, side).size

  if pairings.size > 0 {
    spec n = pairings.size - 1
    has_a_cause_for_each(pairings[..n], side)
  }
}

proof fn regroupings_join(
  a: [Frozen<Pairing>],
  b: [Frozen<Pairing>],
  new_a: [Frozen<Pairing>],
  new_b: [Frozen<Pairing>],
) {
  require regroups(a, new_a) and regroups(b, new_b)
  claim regroups(a + b, new_a + new_b)
}

proof fn no_change_no_cause(pairings: [Frozen<Pairing>], side: Side) {
  claim if reading(pairings, side.other()).all(s => s.agreed is none) {
    causes(pairings, side).all(is_caused => not is_caused)
  }

  if pairings.size > 0 {
    spec n = pairings.size - 1
    no_change_no_cause(pairings[..n], side)
  }
}

pub proof fn marks_are_not_written(before: [Sentence], after: [Sentence]) {
  require before.size == after.size and every i in 0..before.size {
    after[i].space == before[i].space and after[i].text == before[i].text
  }

  claim pairing.written(after) == pairing.written(before)

  if after.size > 0 {
    spec n = after.size - 1
    marks_are_not_written(before[..n], after[..n])
    prove before == before[..n] + [before[n]] and after == after[..n] + [after[n]]
  }
}

proof fn regrouping_is_harmless(before: [Frozen<Pairing>], after: [Frozen<Pairing>]) {
  require regroups(before, after)
  claim keeps_marks(before, after)
  claim pairing.written(reading(after, :left)) == pairing.written(reading(before, :left))
  claim pairing.written(reading(after, :right)) == pairing.written(reading(before, :right))

  marks.regrouping_keeps_marks(before, after)

  // Both texts differ only in their marks.
  marks_are_not_written(reading(before, :left), reading(after, :left))
  marks_are_not_written(reading(before, :right), reading(after, :right))
}

// What one text has in its file is the same after a splice, if that's so of the part that's
// replaced.
pub proof fn splicing_keeps_text(
  before: [Frozen<Pairing>],
  from: Int,
  to: Int,
  middle: [Frozen<Pairing>],
  side: Side,
) {
  require 0 <= from <= to <= before.size
  require pairing.written(reading(middle, side)) == pairing.written(reading(before[from..to], side))
  claim pairing.written(reading(before[..from] + middle + before[to..], side))
    == pairing.written(reading(before, side))

  (head, was, tail) =
    (reading(before[..from], side), reading(before[from..to], side), reading(before[to..], side))
  prove before == before[..from] + before[from..to] + before[to..]
  prove reading(before, side) == head + was + tail
  prove reading(before[..from] + middle + before[to..], side) == head + reading(middle, side) + tail
}

proof fn confirming_keeps_text(
  before: [Frozen<Pairing>],
  after: [Frozen<Pairing>],
  at: Size,
  side: Side,
) {
  require at < before.size
  require differ_only_at(before, after, at)
      and pairing.written(after[at].on(side)) == pairing.written(before[at].on(side))
    or after == before.without(at) and before[at].on(side).all(s => s.text == "")
  claim pairing.written(reading(after, side)) == pairing.written(reading(before, side))

  if after.size == before.size {
    splicing_keeps_text(before, at, at + 1, [after[at]], side)
  } else {
    splicing_keeps_text(before, at, at + 1, [], side)
  }
}

proof fn acceptances_keep_reading(before: [Frozen<Pairing>], after: [Frozen<Pairing>]) {
  require differ_only_in_acceptances(before, after)
  claim reading(after, :left) == reading(before, :left)
  claim reading(after, :right) == reading(before, :right)
  claim causes(after, :left) == causes(before, :left)
  claim causes(after, :right) == causes(before, :right)
  claim after.count(pair => pair.is_pinned) == before.count(pair => pair.is_pinned)

  if after.size > 0 {
    acceptances_keep_reading(before[..after.size - 1], after[..after.size - 1])
  }
}

proof fn acceptances_keep_pin(
  before: [Frozen<Pairing>],
  after: [Frozen<Pairing>],
  left: Span,
  right: Span,
) {
  require differ_only_in_acceptances(before, after) and is_pinned_once(before, left, right)
  claim is_pinned_once(after, left, right)

  prove every at in 0..after.size {
    reading(after[..at], :left) == reading(before[..at], :left)
      and reading(after[..at], :right) == reading(before[..at], :right)
  }
}

proof fn same_pieces_same_text(before: [Frozen<Pairing>], after: [Frozen<Pairing>], side: Side) {
  require before.size == after.size and every at in 0..before.size {
    pairing.written(after[at].on(side)) == pairing.written(before[at].on(side))
  }

  claim pairing.written(reading(after, side)) == pairing.written(reading(before, side))

  if after.size > 0 {
    spec n = after.size - 1
    same_pieces_same_text(before[..n], after[..n], side)
    prove reading(before, side) == reading(before[..n], side) + before[n].on(side)
    prove reading(after, side) == reading(after[..n], side) + after[n].on(side)
  }
}
