// What it means for a change to keep every mark, however many sentences it rewrites, adds, deletes
// or regroups. Only claims use this.
part proofs/marks

import ./acceptances { accepts_nothing }
import ./alignment { Alignment, contents, reading }
import ./pairing { Pairing, Sentence, Side, keeps, keeps_causes }
import ./prose { lettering }

// `now` is what `was` has become. It still has any mark, for the same changes, and if it says
// something else, it counts as changed and remembers what was agreed.
pub spec fn lives_on(was: Sentence, now: Sentence) -> Bool {
  (now.is_marked or not was.is_marked) and keeps_causes(was, now) and match was.agreed {
    some(agreed) => now.agreed == agreed
    none => lettering(now.agreed else now.text) == lettering(was.text)
  }
}

// Each sentence of `before` lives on in `after`, in the same order, and any others count as added.
pub spec fn carries_on(before: [Sentence], after: [Sentence]) -> Bool {
  now = after.last() else return before.is_empty()
  earlier = after[..after.size - 1]
  if now.agreed == "" and carries_on(before, earlier) { return true }
  before.last() is some(was)
    and lives_on(was, now)
    and carries_on(before[..before.size - 1], earlier)
}

// No mark has been cleared anywhere in either text, and nothing has been reworded, added or deleted
// without counting as a change. Pairing's own claim then says that its partners are marked.
pub spec fn keeps_marks(before: [Frozen<Pairing>], after: [Frozen<Pairing>]) -> Bool {
  opaque
  carries_on(reading(before, :left), reading(after, :left))
    and carries_on(reading(before, :right), reading(after, :right))
}

// An edit to one text keeps every mark, accepts no figures, and changes no byte of the other text.
pub spec fn is_edit(before: Alignment, after: Alignment, side: Side) -> Bool {
  keeps_marks(before.pairings, after.pairings)
    and accepts_nothing(before.pairings, after.pairings)
    and contents(after, side.other()) == contents(before, side.other())
}

// Each sentence on one side of a pairing lives on at its position. The other side may only have
// gained marks, and no figures have been accepted.
pub spec fn is_edit_in_place(was: Pairing, now: Pairing, side: Side) -> Bool {
  (before, after) = (was.on(side), now.on(side))
  after.size == before.size
    and (every i in 0..before.size { lives_on(before[i], after[i]) })
    and keeps(was.on(side.other()), now.on(side.other()))
    and if now.is_accepted { was.is_accepted and now.tally == was.tally }
}

// The pin of each pairing, and the mark and the agreed wording of each of its sentences, are as
// they were.
pub spec fn has_same_reviews(before: Alignment, after: Alignment) -> Bool {
  after.pairings.map(pair => review_of(pair)) == before.pairings.map(pair => review_of(pair))
}

spec fn review_of(pair: Pairing) -> (Bool, [(Bool, Text?)], [(Bool, Text?)]) {
  (
    pair.is_pinned,
    pair.left.map(s => (s.is_marked, s.agreed)),
    pair.right.map(s => (s.is_marked, s.agreed)),
  )
}

// A check on the definitions above: the marks and the changes can't get fewer.
pub proof fn marks_never_dwindle(before: [Sentence], after: [Sentence]) {
  require carries_on(before, after)
  claim after.count(s => s.is_marked) >= before.count(s => s.is_marked)
  claim after.count(s => s.agreed is not none) >= before.count(s => s.agreed is not none)
}

// And another: if no sentence counts as changed afterward, each one says what it did.
pub proof fn no_change_goes_unseen(before: [Sentence], after: [Sentence]) {
  require carries_on(before, after) and after.all(s => s.agreed is none)
  claim after.map(s => lettering(s.text)) == before.map(s => lettering(s.text))
}
