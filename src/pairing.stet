// One pairing: the sentences of the left text and of the right that should say the same thing, and
// their review marks and figures.
import ./alignment
import ./figures { Figure, Tally, sources }
import ./prose { Piece }
import ./spacing/gaps { Surroundings }
import ./spacing/spills { Spill }
import ./undoing { is_released, puts_back }

pub type Side = left | right

pub fn Side.other(self) -> Side {
  if self is :left { :right } else { :left }
}

// Changes are numbered from 1, so no sentence has this one.
pub const unknown_change = 0

pub data Sentence {
  // The spacing before it in its file.
  space: Text,
  // A deleted sentence has no text, and stays in its pairing until that's confirmed.
  text: Text,
  // If it has been changed, what it said when it was last agreed, which is "" if it's new.
  agreed: Text? = none,
  // If it has been changed, a number that no other change has.
  change: Int? = none,
  // The spacing that its changes have left beside it, with the latest last.
  spills: List<Spill> = [],
  // If it's deleted, the spacing that it comes back with. A bare deletion (older.stet) has none.
  surroundings: Surroundings? = none,
  // The review mark, which it got from a partner that was changed.
  is_marked: Bool = false,
  // The changes that the mark is for. They may since have been confirmed, or paired with others.
  marked_for: List<Int> = [],
}

pub fn Sentence.is_changed(self) -> Bool { @agreed is not none }

pub fn Sentence.is_deleted(self) -> Bool { @text.is_empty() }

pub fn Sentence.starts_line(self) -> Bool { prose.starts_line(@space) }

// An added sentence has none, and nor has one that was saved as a blank line (older.stet).
pub fn Sentence.earlier_wording(self) -> Text? {
  agreed = try @agreed
  if prose.has_words(agreed) { agreed } else { none }
}

pub fn Sentence.added(piece: Piece, change: Int) -> Sentence {
  Sentence { space: piece.space, text: piece.text, agreed: "", change }
}

// `now` is marked for every change that `was` is.
pub spec fn keeps_causes(was: Sentence, now: Sentence) -> Bool {
  every change in was.marked_for { now.marked_for.has(change) }
}

// The sentence is marked for each change among its partners.
pub spec fn knows_causes(sentence: Sentence, partners: [Sentence]) -> Bool {
  every partner in partners {
    if partner.agreed is not none and partner.change is some(change) {
      sentence.marked_for.has(change)
    }
  }
}

// These are the same sentences in the same order. Some may have gained a mark, but none has lost
// one.
pub spec fn keeps(before: [Sentence], after: [Sentence]) -> Bool {
  before.size == after.size and every i in 0..before.size {
    after[i] == before[i]
      or after[i] == Sentence { ..before[i], is_marked: true, marked_for: after[i].marked_for }
        and keeps_causes(before[i], after[i])
  }
}

// A mark has to have a cause. `after` is `before` with a mark on each sentence if one of `partners`
// has been changed, and is otherwise just the same.
pub spec fn marks_for(partners: [Sentence], before: [Sentence], after: [Sentence]) -> Bool {
  if partners.any(partner => partner.agreed is not none) {
    keeps(before, after)
      and after.all(sentence => sentence.is_marked)
      and every i in 0..before.size {
        after[i] == before[i] or not (before[i].is_marked and knows_causes(before[i], partners))
      }
  } else {
    after == before
  }
}

pub type Pairing {
  pub readonly left: List<Sentence>,
  pub readonly right: List<Sentence>,
  pub readonly is_pinned: Bool,
  // Each key counts the outstanding passages, so the figures are only read when a pairing is made.
  pub readonly tally: Tally,
  // Someone has said that these figures are right to differ.
  pub readonly is_accepted: Bool = false,
}
  // One side may be empty, but not both.
  claim @left.size + @right.size > 0

  // Every partner of a changed sentence is marked.
  claim if @left.any(s => s.agreed is not none) { @right.all(s => s.is_marked) }
  claim if @right.any(s => s.agreed is not none) { @left.all(s => s.is_marked) }
  claim @left.all(s => knows_causes(s, @right)) and @right.all(s => knows_causes(s, @left))

  // The tally is never out of date, and only a difference is ever accepted.
  claim @tally == Tally.of(sources(@left), sources(@right))
  claim if @is_accepted { @tally.differs() }

pub fn Pairing.of(left: [Sentence], right: [Sentence], is_pinned: Bool = false) -> Pairing {
  require left.size + right.size > 0
  claim marks_for(right, left, result.left) and marks_for(left, right, result.right)
  claim result.is_pinned == is_pinned

  var on_left = copy left, on_right = copy right
  mark(edit on_left, right)
  mark(edit on_right, left)
  tally = Tally.of(sources(on_left), sources(on_right))
  Pairing { left: on_left, right: on_right, is_pinned, tally }
}

pub fn Pairing.on(self, side: Side) -> [Sentence] {
  if side is :left { @left } else { @right }
}

pub fn Pairing.needs_review(self) -> Bool {
  Side.all.any(side => @on(side).any(sentence => sentence.is_marked or sentence.is_changed()))
}

pub fn Pairing.has_figures_to_settle(self) -> Bool { @tally.differs() and not @is_accepted }

pub fn Pairing.with_acceptance(self, is_accepted: Bool) -> Pairing {
  Pairing { ..self, is_accepted: is_accepted and @tally.differs() }
}

// Says whether this pairing has an acceptance that still holds for `later`, which it has become.
pub fn Pairing.acceptance_covers(self, later: Pairing) -> Bool {
  @is_accepted and later.tally == @tally and Side.all.all(side => {
    later.on(side).count(s => not s.is_deleted()) == @on(side).count(s => not s.is_deleted())
  })
}

// Takes over the acceptance of the pairing that this one used to be, if that still holds.
fn Pairing.succeeding(take self, earlier: Pairing) -> Pairing {
  is_accepted = earlier.acceptance_covers(self)
  Pairing { ..self, is_accepted }
}

// The figures of each sentence on this side that the other side lacks.
pub fn Pairing.unmatched(self, side: Side) -> List<List<Figure>> {
  if not @tally.differs() { return @on(side).map(_ => List<Figure>()) }
  figures.unmatched(@on(side), @tally.on(side.other()))
}

pub fn Pairing.with_pin(self, is_pinned: Bool) -> Pairing { Pairing { ..self, is_pinned } }

// Gives one sentence new text and spacing. It only counts as changed if its words differ, and
// if that's its first change, it gets this number.
pub fn Pairing.rewritten(self, side: Side, index: Size, piece: Piece, change: Int) -> Pairing {
  require index < @on(side).size
  claim result.on(side).size == @on(side).size
  claim result.on(side)[index].text == piece.text and result.on(side)[index].space == piece.space
  claim if not prose.has_same_words(piece.text, @on(side)[index].text) {
    result.on(side)[index].is_changed() and result.on(side.other()).all(s => s.is_marked)
  }

  // What was agreed is remembered from the first change, and the same words are no change.
  claim result.on(side)[index].agreed == match @on(side)[index] {
    Sentence { agreed: none, text, .. } if not prose.has_same_words(piece.text, text) => text
    Sentence { agreed, .. } => agreed
  }

  // Nothing else changes, and no mark is cleared, even if these are the old words again.
  claim result.on(side)[index].is_marked == @on(side)[index].is_marked
  claim result.on(side)[..index] == @on(side)[..index]
  claim result.on(side)[index + 1..] == @on(side)[index + 1..]
  claim marks_for(result.on(side), @on(side.other()), result.on(side.other()))
  claim result.is_pinned == @is_pinned

  var own = copy @on(side)
  was = own[index]
  var now = Sentence { ..was, space: piece.space, text: piece.text, surroundings: none }
  if not was.is_changed() and not prose.has_same_words(piece.text, was.text) {
    (now.agreed, now.change) = (was.text, change)
  }

  own[index] = now
  @with_side(side, own)
}

// Gives one sentence new spacing, which neither makes nor clears a mark.
pub fn Pairing.respaced(self, side: Side, index: Size, piece: Piece) -> Pairing {
  require index < @on(side).size
  proved require prose.has_same_words(piece.text, @on(side)[index].text)
  claim result.on(side)
    == @on(side)[..index]
      + [Sentence { ..@on(side)[index], space: piece.space, text: piece.text }]
      + @on(side)[index + 1..]
  claim result.on(side.other()) == @on(side.other()) and result.is_pinned == @is_pinned

  var own = copy @on(side)
  edit sentence = own[index]
  (sentence.space, sentence.text) = (piece.space, piece.text)
  @with_side(side, own)
}

pub fn Pairing.with_spill(self, side: Side, index: Size, spill: Spill) -> Pairing {
  require index < @on(side).size

  var own = copy @on(side)
  own[index].spills.push(spill)
  @with_side(side, own)
}

pub fn Pairing.with_surroundings(
  self,
  side: Side,
  index: Size,
  surroundings: Surroundings,
) -> Pairing {
  require index < @on(side).size
  claim result.on(side)
    == @on(side)[..index] + [Sentence { ..@on(side)[index], surroundings }] + @on(side)[index + 1..]
  claim result.on(side.other()) == @on(side.other()) and result.tally == @tally
  claim result.is_pinned == @is_pinned and result.is_accepted == @is_accepted

  var own = copy @on(side)
  own[index].surroundings = surroundings
  prove sources(own) == sources(@on(side))
  if side is :left { Pairing { ..self, left: own } } else { Pairing { ..self, right: own } }
}

// Gives one sentence its agreed text back, after this spacing. It's then no longer changed.
pub fn Pairing.as_it_was(self, side: Side, index: Size, space: Str) -> Pairing {
  require index < @on(side).size
  claim puts_back(@on(side), result.on(side), index) and result.is_pinned == @is_pinned
  claim result.on(side.other()) == @on(side.other())
  claim if result.is_accepted { @is_accepted and result.tally == @tally }

  var own = copy @on(side)
  edit sentence = own[index]
  if sentence.agreed.take() is some(agreed) { sentence.text = agreed }
  (sentence.space, sentence.change) = (space, none)
  (sentence.spills, sentence.surroundings) = ([], none)
  @with_side(side, own)
}

// Clears the marks on this side that are for nothing but a change that has been undone.
pub fn Pairing.without_marks_for(self, side: Side, change: Int) -> Pairing {
  claim is_released(self, result, side, change)

  pair = @with_side(side, @on(side).map(sentence => sentence.without_mark_for(change)))
  proof alignment.marks_are_not_written(@on(side), pair.on(side))
  pair
}

fn Sentence.without_mark_for(self, change: Int) -> Sentence {
  if not @marked_for.has(change) { return self }

  marked_for = @marked_for.filter(other => other != change)
  Sentence { ..self, is_marked: @is_marked and not marked_for.is_empty(), marked_for }
}

pub fn Pairing.with_added(self, side: Side, index: Size, piece: Piece, change: Int) -> Pairing {
  require index <= @on(side).size
  claim result.on(side).size == @on(side).size + 1
  claim result.on(side)[index] == Sentence {
    space: piece.space,
    text: piece.text,
    agreed: "",
    change,
    is_marked: @on(side.other()).any(partner => partner.agreed is not none),
    marked_for: result.on(side)[index].marked_for,
  }

  claim result.on(side)[..index] == @on(side)[..index]
  claim result.on(side)[index + 1..] == @on(side)[index..]
  claim keeps(@on(side.other()), result.on(side.other())) and result.is_pinned == @is_pinned

  var own = copy @on(side)
  own.insert(index, Sentence.added(piece, change))
  @with_side(side, own)
}

// The spacing and the text of each sentence that's still in its file.
pub spec fn written(sentences: [Sentence]) -> [Piece] {
  sentences.filter(s => s.text != "").map(s => Piece { space: s.space, text: s.text })
}

// Agrees to the sentences as they now stand. Returns none if they've all been deleted.
pub fn Pairing.confirmed(self) -> Pairing? {
  claim (result is none) == (@left.all(s => s.is_deleted()) and @right.all(s => s.is_deleted()))
  claim if result is some(pair) { not pair.needs_review() and pair.is_pinned == @is_pinned }
  claim if result is some(pair) {
    written(pair.left) == written(@left)
      and written(pair.right) == written(@right)
      and pair.left.all(s => s.text != "")
      and pair.right.all(s => s.text != "")
  }

  (left, right) = (as_agreed(@left), as_agreed(@right))
  if left.size + right.size == 0 { return none }

  tally = Tally.of(sources(left), sources(right))
  Pairing { left, right, is_pinned: @is_pinned, tally }.succeeding(self)
}

fn Pairing.with_side(self, side: Side, own: [Sentence]) -> Pairing {
  claim marks_for(@on(side.other()), own, result.on(side))
  claim marks_for(own, @on(side.other()), result.on(side.other()))
  claim result.is_pinned == @is_pinned
  claim if result.is_accepted { @is_accepted and result.tally == @tally }

  if side is :left {
    Pairing.of(own, @right, @is_pinned).succeeding(self)
  } else {
    Pairing.of(@left, own, @is_pinned).succeeding(self)
  }
}

fn mark(edit sentences: [Sentence], partners: [Sentence]) {
  claim marks_for(partners, old sentences, sentences)
  claim sentences.all(s => knows_causes(s, partners))

  if not partners.any(partner => partner.is_changed()) { return }

  changes = partners.filter(partner => partner.is_changed()).filter_map(partner => partner.change)
  for edit sentence in sentences { sentence.mark_for(changes) }
}

fn Sentence.mark_for(edit self, changes: [Int]) {
  claim self == Sentence { ..old self, is_marked: true, marked_for: @marked_for }
  claim keeps_causes(old self, self) and changes.all(change => @marked_for.has(change))
  claim if changes.all(change => (old @marked_for).has(change)) { @marked_for == old @marked_for }

  known = Set.of(@marked_for)
  @marked_for += changes.filter(change => not known.has(change))
  @is_marked = true
}

fn as_agreed(sentences: [Sentence]) -> List<Sentence> {
  sentences.filter(s => not s.is_deleted()).map(s => Sentence {
    space: s.space,
    text: s.text,
    change: none,
    spills: [],
    surroundings: none,
    marked_for: [],
  })
}
