// What it means to undo the change to one sentence, and nothing else. Only claims use this.
import ./acceptances { accepts_nothing }
import ./alignment { Alignment, Place, contents }
import ./pairing { Pairing, Sentence, Side }

// A pairing's pin and sentences, without the spacing between them.
pub spec data Unspaced { is_pinned: Bool, left: [Sentence], right: [Sentence] }

pub spec fn unspaced(pairings: [Frozen<Pairing>]) -> [Unspaced] {
  pairings.map(pair => Unspaced {
    is_pinned: pair.is_pinned,
    left: pair.left.map(s => Sentence { ..s, space: "", surroundings: none }),
    right: pair.right.map(s => Sentence { ..s, space: "", surroundings: none }),
  })
}

spec fn Unspaced.on(self, side: Side) -> [Sentence] {
  if side is :left { @left } else { @right }
}

// The sentence at `place` had this change. Every pairing keeps its pin and its sentences.
pub spec fn undoes(before: [Unspaced], after: [Unspaced], place: Place, change: Int?) -> Bool {
  opaque
  (own, other) = (place.side, place.side.other())
  after.size == before.size and every at in 0..before.size {
    (was, now) = (before[at], after[at])
    now.is_pinned == was.is_pinned
      and puts_back(was.on(own), now.on(own), if at == place.at { place.index } else { -1 })
      and releases(was.on(other), now.on(other), change)
      and clears(was.on(other), now.on(other), now.on(own), change)
  }
}

// The sentence at `index` has its agreed text, byte for byte, and is no longer changed. Any others
// are as they were, and all keep their marks.
pub spec fn puts_back(before: [Sentence], after: [Sentence], index: Int) -> Bool {
  after.size == before.size and every i in 0..before.size {
    (was, now) = (before[i], after[i])
    now.is_marked == was.is_marked
      and now.marked_for == was.marked_for
      and if i == index {
        now.text == (was.agreed else was.text) and now.agreed is none
      } else {
        now.text == was.text and now.agreed == was.agreed
      }
  }
}

// These sentences say what they did. None gains a mark, and one only loses its mark if that was for
// this change and no other.
pub spec fn releases(before: [Sentence], after: [Sentence], change: Int?) -> Bool {
  after.size == before.size and every i in 0..before.size {
    (was, now) = (before[i], after[i])
    now.text == was.text
      and now.agreed == was.agreed
      and (now.is_marked == was.is_marked
        or was.is_marked
          and was.marked_for.size > 0
          and was.marked_for.all(cause => cause == change))
  }
}

// A mark that was for just this change is gone, unless a partner still counts as changed.
pub spec fn clears(
  before: [Sentence],
  after: [Sentence],
  partners: [Sentence],
  change: Int?,
) -> Bool {
  after.size == before.size and every i in 0..before.size {
    if before[i].marked_for is [only] and only == change and partners.all(s => s.agreed is none) {
      not after[i].is_marked
    }
  }
}

// What `w` does to the pairings and the other text, if the sentence has an earlier wording.
pub spec fn is_put_back(before: Alignment, after: Alignment, place: Place, was: Sentence) -> Bool {
  undoes(unspaced(before.pairings), unspaced(after.pairings), place, was.change)
    and contents(after, place.side.other()) == contents(before, place.side.other())
    and accepts_nothing(before.pairings, after.pairings)
}

// Nothing differs but the spacing between sentences.
pub spec fn is_respaced(before: Alignment, after: Alignment) -> Bool {
  unspaced(after.pairings) == unspaced(before.pairings)
}

// One side of a pairing has lost its marks for this change, and nothing else differs.
pub spec fn is_released(was: Pairing, now: Pairing, side: Side, change: Int?) -> Bool {
  releases(was.on(side), now.on(side), change)
    and clears(was.on(side), now.on(side), was.on(side.other()), change)
    and pairing.written(now.on(side)) == pairing.written(was.on(side))
    and now.on(side.other()) == was.on(side.other())
    and now.is_pinned == was.is_pinned
    and if now.is_accepted { was.is_accepted and now.tally == was.tally }
}

// `restored` has the sentence's wording back, and `after` has also lost the marks for its change.
pub proof fn releasing_undoes(
  before: [Frozen<Pairing>],
  restored: [Frozen<Pairing>],
  after: [Frozen<Pairing>],
  place: Place,
  change: Int?,
) {
  spec (own, other) = (place.side, place.side.other())

  require place.at < before.size and alignment.differ_only_at(before, restored, place.at)
  require puts_back(before[place.at].on(own), restored[place.at].on(own), place.index)
  require restored[place.at].on(other) == before[place.at].on(other)
  require restored[place.at].is_pinned == before[place.at].is_pinned
  require after.size == before.size
    and every at in 0..before.size { is_released(restored[at], after[at], other, change) }

  claim undoes(unspaced(before), unspaced(after), place, change)
}
