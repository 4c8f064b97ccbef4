// Lemmas that put small changes together into large ones.
part of marks

pub proof fn carries_on_in_place(before: [Sentence], after: [Sentence]) {
  require before.size == after.size and every i in 0..before.size { lives_on(before[i], after[i]) }
  claim carries_on(before, after)

  if after.size > 0 {
    carries_on_in_place(before[..before.size - 1], after[..after.size - 1])
  }
}

pub proof fn carries_on_joined(a: [Sentence], b: [Sentence], new_a: [Sentence], new_b: [Sentence]) {
  require carries_on(a, new_a) and carries_on(b, new_b)
  decreases new_b.size
  claim carries_on(a + b, new_a + new_b)

  now = new_b.last() else return
  earlier = new_b[..new_b.size - 1]
  if now.agreed == "" and carries_on(b, earlier) {
    carries_on_joined(a, b, new_a, earlier)
  } else {
    carries_on_joined(a, b[..b.size - 1], new_a, earlier)
  }
}

proof fn carries_on_twice(a: [Sentence], b: [Sentence], c: [Sentence]) {
  require carries_on(a, b) and carries_on(b, c)
  decreases c.size
  claim carries_on(a, c)

  now = c.last() else return
  earlier = c[..c.size - 1]
  if now.agreed == "" and carries_on(b, earlier) {
    carries_on_twice(a, b, earlier)
  } else if b[b.size - 1].agreed == "" and carries_on(a, b[..b.size - 1]) {
    carries_on_twice(a, b[..b.size - 1], earlier)
  } else {
    carries_on_twice(a[..a.size - 1], b[..b.size - 1], earlier)
  }
}

pub proof fn doing_nothing_keeps_marks(pairings: [Frozen<Pairing>]) {
  about keeps_marks(pairings, pairings)
  claim keeps_marks(pairings, pairings)

  // Each sentence lives on as itself.
  carries_on_in_place(reading(pairings, :left), reading(pairings, :left))
  carries_on_in_place(reading(pairings, :right), reading(pairings, :right))
}

pub proof fn two_changes_keep_marks(
  a: [Frozen<Pairing>],
  b: [Frozen<Pairing>],
  c: [Frozen<Pairing>],
) {
  about keeps_marks(a, b), keeps_marks(b, c)

  require keeps_marks(a, b) and keeps_marks(b, c)

  claim keeps_marks(a, c)

  // Follow each text through both changes.
  carries_on_twice(reading(a, :left), reading(b, :left), reading(c, :left))
  carries_on_twice(reading(a, :right), reading(b, :right), reading(c, :right))
}

pub proof fn regrouping_keeps_marks(before: [Frozen<Pairing>], after: [Frozen<Pairing>]) {
  require keeps(reading(before, :left), reading(after, :left))
  require keeps(reading(before, :right), reading(after, :right))
  claim keeps_marks(before, after)

  // Each sentence stays at its position in its text.
  carries_on_in_place(reading(before, :left), reading(after, :left))
  carries_on_in_place(reading(before, :right), reading(after, :right))
}

pub proof fn adding_carries_on(before: [Sentence], after: [Sentence], index: Int) {
  require 0 <= index <= before.size and after.size == before.size + 1 and after[index].agreed == ""
  require after[..index] == before[..index] and after[index + 1..] == before[index..]
  claim carries_on(before, after)

  carries_on_in_place(before[..index], before[..index])
}

proof fn splicing_carries_on(
  before: [Frozen<Pairing>],
  from: Int,
  to: Int,
  middle: [Frozen<Pairing>],
  side: Side,
) {
  require 0 <= from <= to <= before.size
  require carries_on(reading(before[from..to], side), reading(middle, side))
  claim carries_on(reading(before, side), reading(before[..from] + middle + before[to..], side))

  (head, was, tail) =
    (reading(before[..from], side), reading(before[from..to], side), reading(before[to..], side))
  carries_on_in_place(head, head)
  carries_on_joined(head + was, tail, head + reading(middle, side), tail)
}

// `after` has one pairing in place of those of `before` from `from` up to `to`.
pub proof fn splicing_keeps_marks(
  before: [Frozen<Pairing>],
  after: [Frozen<Pairing>],
  from: Int,
  to: Int,
) {
  require 0 <= from <= to <= before.size and from < after.size
  require after == before[..from] + [after[from]] + before[to..]
  require carries_on(reading(before[from..to], :left), after[from].left)
  require carries_on(reading(before[from..to], :right), after[from].right)
  claim keeps_marks(before, after)

  splicing_carries_on(before, from, to, [after[from]], :left)
  splicing_carries_on(before, from, to, [after[from]], :right)
}

// One side of one pairing has been edited.
pub proof fn editing_keeps_marks(before: Alignment, after: Alignment, at: Size, side: Side) {
  spec was = before.pairings
  spec now = after.pairings

  require at < was.size and alignment.differ_only_at(was, now, at)
  require carries_on(was[at].on(side), now[at].on(side))
  require keeps(was[at].on(side.other()), now[at].on(side.other()))
  require if now[at].is_accepted { was[at].is_accepted and now[at].tally == was[at].tally }
  require before.margins(side.other()) == after.margins(side.other())

  claim is_edit(before, after, side)

  carries_on_in_place(was[at].on(side.other()), now[at].on(side.other()))
  splicing_keeps_marks(was, now, at, at + 1)
  alignment.marks_are_not_written(was[at].on(side.other()), now[at].on(side.other()))
  alignment.splicing_keeps_text(was, at, at + 1, [now[at]], side.other())
}
