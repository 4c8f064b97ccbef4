// Lemmas about regrouping.
part of alignment

proof fn unpinned_adds_no_pins(pairings: [Frozen<Pairing>], stretch: [Frozen<Pairing>]) {
  require stretch.all(pair => not pair.is_pinned)
  claim pins(pairings + stretch) == pins(pairings)

  if stretch.size > 0 { unpinned_adds_no_pins(pairings, stretch[..stretch.size - 1]) }
}

proof fn stretch_keeps_pins(
  before: [Frozen<Pairing>],
  old_stretch: [Frozen<Pairing>],
  after: [Frozen<Pairing>],
  new_stretch: [Frozen<Pairing>],
) {
  require regroups(before, after) and pins(after) == pins(before)
  require regroups(old_stretch, new_stretch)
  require old_stretch.all(pair => not pair.is_pinned)
    and new_stretch.all(pair => not pair.is_pinned)
  claim regroups(before + old_stretch, after + new_stretch)
  claim pins(after + new_stretch) == pins(before + old_stretch)

  unpinned_adds_no_pins(before, old_stretch)
}

proof fn pin_stays_put(before: [Frozen<Pairing>], after: [Frozen<Pairing>], pin: Frozen<Pairing>) {
  require regroups(before, after) and pins(after) == pins(before)
  claim regroups(before + [pin], after + [pin]) and pins(after + [pin]) == pins(before + [pin])
}

proof fn has_a_cause_for_each(pairings: [Frozen<Pairing>], side: Side) {
  about causes(pairings, side)
  claim causes(pairings, side).size == reading(pairings, side).size

  if pairings.size > 0 {
    spec n = pairings.size - 1
    has_a_cause_for_each(pairings[..n], side)
    prove pairings == pairings[..n] + [pairings[n]]
  }
}

proof fn readings_join(
  a: [Frozen<Pairing>],
  b: [Frozen<Pairing>],
  side: Side,
  first: [Sentence],
  second: [Sentence],
) {
  require reads_as(a, side, first) and reads_as(b, side, second)
  claim reads_as(a + b, side, first + second)

  prove causes(a + b, side) == causes(a, side) + causes(b, side)
  prove reading(a + b, side) == reading(a, side) + reading(b, side)
}

proof fn regroupings_join(
  a: [Frozen<Pairing>],
  b: [Frozen<Pairing>],
  new_a: [Frozen<Pairing>],
  new_b: [Frozen<Pairing>],
) {
  require regroups(a, new_a) and regroups(b, new_b)
  claim regroups(a + b, new_a + new_b)

  readings_join(new_a, new_b, :left, reading(a, :left), reading(b, :left))
  readings_join(new_a, new_b, :right, reading(a, :right), reading(b, :right))
}

proof fn no_change_no_cause(pairings: [Frozen<Pairing>], side: Side) {
  claim if reading(pairings, side.other()).all(s => s.agreed is none) {
    causes(pairings, side).all(is_caused => not is_caused)
  }

  if pairings.size > 0 {
    spec n = pairings.size - 1
    no_change_no_cause(pairings[..n], side)
    prove pairings == pairings[..n] + [pairings[n]]
  }
}
