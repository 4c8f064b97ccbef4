// Both texts, as a list of pairings. A text is what its side of the pairings says when they're read
// in order, so a sentence can't be in two pairings or in none, and two pairings can't cross. The
// claims show that pairing them up leaves that reading alone.
part proofs/alignment

import ./acceptances { accepts_nothing }
import ./aligner { Shape }
import ./clues { Clues }
import ./spacing/gaps { Surroundings }
import ./marks { is_edit, keeps_marks }
import ./pairing { Pairing, Sentence, Side, keeps, unknown_change }
import ./prose { Margins, Piece, Prose }
import ./spacing/spills { Spill }
import ./undoing { is_put_back, is_released, is_respaced, releasing_undoes }

// The pairings are shared, so that a copy of an alignment is cheap.
pub type Pairings = List<Frozen<Pairing>>

pub type Alignment {
  pub readonly pairings: Pairings,
  left_margins: Margins,
  right_margins: Margins,
  // No change has a higher number than this, and no mark is for one that has.
  last_change: Int = unknown_change,
}
  // Only confirming or putting back can clear a mark, and no sentence is ever reworded unnoticed.
  claim every method except [confirm, put_back] { keeps_marks(old @pairings, @pairings) }
  claim every method except [set_acceptance] { accepts_nothing(old @pairings, @pairings) }

// A sentence, by its pairing and its position there. An empty side has one place, at index 0.
pub data Place { at: Size, side: Side, index: Size = 0 }

pub fn Place.is_before(self, other: Place) -> Bool { (@at, @index) < (other.at, other.index) }

// This may be past the end of its side of the pairing.
pub fn Place.next(self) -> Place { Place { ..self, index: @index + 1 } }

// The positions from `start` up to but not including `end`.
pub data Span { start: Size, end: Size } where start <= end

pub data PinInTheWay {}

pub spec fn reading(pairings: [Frozen<Pairing>], side: Side) -> [Sentence] {
  pairings.flat_map(pair => if side is :left { pair.left } else { pair.right })
}

// For each sentence of the reading, whether it has a partner that has been changed.
pub spec fn causes(pairings: [Frozen<Pairing>], side: Side) -> [Bool] {
  pairings.flat_map(pair => match side {
    :left => pair.left.map(_ => pair.right.any(partner => partner.agreed is not none))
    :right => pair.right.map(_ => pair.left.any(partner => partner.agreed is not none))
  })
}

// This side of the pairings reads as `text`, sentence for sentence. No mark has been lost, and a
// sentence has only gained one if it's now paired with a changed sentence.
pub spec fn reads_as(pairings: [Frozen<Pairing>], side: Side, text: [Sentence]) -> Bool {
  keeps(text, reading(pairings, side)) and every i in 0..text.size {
    reading(pairings, side)[i] == text[i] or causes(pairings, side)[i]
  }
}

pub spec fn regroups(before: [Frozen<Pairing>], after: [Frozen<Pairing>]) -> Bool {
  reads_as(after, :left, reading(before, :left))
    and reads_as(after, :right, reading(before, :right))
}

// Each pinned pairing in order, with how many sentences of each text come before it.
pub spec fn pins(pairings: [Frozen<Pairing>]) -> [(Int, Int, Pairing)] {
  last = pairings.last() else return []
  before = pairings[..pairings.size - 1]
  if not last.is_pinned { return pins(before) }
  pins(before) + [(reading(before, :left).size, reading(before, :right).size, last.value)]
}

// Just one of the pairings is pinned, and it has just these sentences of each text.
pub spec fn is_pinned_once(pairings: [Frozen<Pairing>], left: Span, right: Span) -> Bool {
  pairings.count(pair => pair.is_pinned) == 1 and every at, pair in pairings {
    if pair.is_pinned {
      reading(pairings[..at], :left).size == left.start
        and pair.left.size == left.end - left.start
        and reading(pairings[..at], :right).size == right.start
        and pair.right.size == right.end - right.start
    }
  }
}

// What one text's file should hold.
pub spec fn contents(paired: Alignment, side: Side) -> [u8] {
  prose.joined(pairing.written(reading(paired.pairings, side)), paired.margins(side))
}

pub spec fn has_same_texts(before: Alignment, after: Alignment) -> Bool {
  contents(after, :left) == contents(before, :left)
    and contents(after, :right) == contents(before, :right)
}

// This side has just the sentences and the spacing of `text`, in order, with no change and no mark.
spec fn is_fresh(paired: Alignment, side: Side, text: Prose) -> Bool {
  paired.margins(side) == text.margins
    and reading(paired.pairings, side) == text.pieces.map(piece => {
      Sentence { space: piece.space, text: piece.text, agreed: none, is_marked: false }
    })
}

pub fn Alignment.of(left_text: Str, right_text: Str) -> Alignment {
  claim is_fresh(result, :left, prose.split(left_text))
    and is_fresh(result, :right, prose.split(right_text))
  claim every pair in result.pairings { not pair.is_pinned and not pair.is_accepted }

  // The texts come back byte for byte.
  claim contents(result, :left) == left_text and contents(result, :right) == right_text

  (left, right) = (prose.split(left_text), prose.split(right_text))
  (left_sentences, right_sentences) = (as_sentences(left.pieces), as_sentences(right.pieces))
  ratio = aligner.length_ratio(clues_of(left_sentences), clues_of(right_sentences))
  Alignment {
    pairings: pair_up(left_sentences, right_sentences, ratio),
    left_margins: left.margins,
    right_margins: right.margins,
  }
}

// The margins start out empty. Numbers up to `last_change` are taken, even if no pairing has them.
pub fn Alignment.from_pairings(
  pairings: [Frozen<Pairing>],
  last_change: Int = unknown_change,
) -> Alignment {
  claim result.pairings == pairings

  margins = prose.split("").margins
  Alignment {
    pairings,
    left_margins: margins,
    right_margins: margins,
    last_change: max(last_change, highest_change(pairings)),
  }
}

// A mark can outlast its change, and a new change mustn't be taken for that one.
pub fn highest_change(pairings: [Frozen<Pairing>]) -> Int {
  var highest = unknown_change
  for pair in pairings {
    for side in Side.all {
      for sentence in pair.on(side) {
        if sentence.change is some(change) { highest = max(highest, change) }
        for change in sentence.marked_for { highest = max(highest, change) }
      }
    }
  }

  highest
}

// One of the texts, as its file holds it.
pub fn Alignment.text(self, side: Side) -> Text {
  claim result == contents(self, side)

  @prose(side).text()
}

pub fn Alignment.prose(self, side: Side) -> Prose {
  Prose { pieces: @pieces(side), margins: @margins(side) }
}

// Each sentence that's in the text, in order.
pub fn Alignment.pieces(self, side: Side) -> List<Piece> {
  sentences(@pairings, side)
    .filter(sentence => not sentence.is_deleted())
    .map(sentence => Piece { space: sentence.space, text: sentence.text })
}

pub fn Alignment.margins(self, side: Side) -> read Margins {
  if side is :left { @left_margins } else { @right_margins }
}

pub fn Alignment.set_margins(edit self, side: Side, margins: Margins) {
  claim @pairings == old @pairings and @margins(side) == margins
  claim is_edit(old self, self, side)

  if side is :left { @left_margins = margins } else { @right_margins = margins }
}

// The place of each sentence that's in the text, in order.
pub fn Alignment.places(self, side: Side) -> List<Place> {
  claim every place in result { place.side == side }

  var places = List<Place>()
  for at, pair in @pairings {
    for index, sentence in pair.on(side) {
      if not sentence.is_deleted() { places.push(Place { at, side, index }) }
    }
  }

  places
}

// Returns none on an empty side.
pub fn Alignment.sentence(self, place: Place) -> Sentence? {
  (try @pairings.get(place.at)).on(place.side).get(place.index)
}

pub fn Alignment.rewrite(edit self, place: Place, piece: Piece) {
  require place.at < @pairings.size and place.index < @pairings[place.at].on(place.side).size
  claim differ_only_at(old @pairings, @pairings, place.at)
  claim @pairings[place.at].value
    == (old @pairings)[place.at].rewritten(place.side, place.index, piece, old @last_change + 1)
  claim is_edit(old self, self, place.side)

  change = @last_change + 1
  pair = @pairings[place.at].rewritten(place.side, place.index, piece, change)
  if pair.on(place.side)[place.index].change == change { @last_change = change }
  @pairings[place.at] = Frozen.of(pair)

  // Each sentence lives on at its position.
  proof marks.carries_on_in_place(
    (old @pairings)[place.at].on(place.side),
    @pairings[place.at].on(place.side),
  )
  proof marks.editing_keeps_marks(old self, self, place.at, place.side)
}

pub fn Alignment.respace(edit self, place: Place, piece: Piece) {
  require place.at < @pairings.size and place.index < @pairings[place.at].on(place.side).size
  proved require prose.has_same_words(
    piece.text,
    @pairings[place.at].on(place.side)[place.index].text,
  )
  claim differ_only_at(old @pairings, @pairings, place.at)
  claim @pairings[place.at].value
    == (old @pairings)[place.at].respaced(place.side, place.index, piece)
  claim is_edit(old self, self, place.side) and marks.has_same_reviews(old self, self)
  claim if piece.text == (old @pairings)[place.at].on(place.side)[place.index].text {
    is_respaced(old self, self)
  }

  @pairings[place.at] = Frozen.of(@pairings[place.at].respaced(place.side, place.index, piece))
  proof marks.carries_on_in_place(
    (old @pairings)[place.at].on(place.side),
    @pairings[place.at].on(place.side),
  )
  proof marks.editing_keeps_marks(old self, self, place.at, place.side)
}

pub fn Alignment.add_spill(edit self, place: Place, spill: Spill) {
  require place.at < @pairings.size and place.index < @pairings[place.at].on(place.side).size
  claim is_edit(old self, self, place.side)

  @pairings[place.at] = Frozen.of(@pairings[place.at].with_spill(place.side, place.index, spill))
  proof marks.carries_on_in_place(
    (old @pairings)[place.at].on(place.side),
    @pairings[place.at].on(place.side),
  )
  proof marks.editing_keeps_marks(old self, self, place.at, place.side)
}

pub fn Alignment.set_surroundings(edit self, place: Place, surroundings: Surroundings) {
  require place.at < @pairings.size and place.index < @pairings[place.at].on(place.side).size
  claim is_edit(old self, self, place.side) and marks.has_same_reviews(old self, self)
  claim is_respaced(old self, self) and has_same_texts(old self, self)
  claim but_for_surroundings(@pairings) == but_for_surroundings(old @pairings)

  @pairings[place.at] =
    Frozen.of(@pairings[place.at].with_surroundings(place.side, place.index, surroundings))
  spec (was, now) = ((old @pairings)[place.at], @pairings[place.at])
  proof marks_are_not_written(was.on(place.side), now.on(place.side))
  proof splicing_keeps_text(old @pairings, place.at, place.at + 1, [now], place.side)
  proof marks.carries_on_in_place(
    (old @pairings)[place.at].on(place.side),
    @pairings[place.at].on(place.side),
  )
  proof marks.editing_keeps_marks(old self, self, place.at, place.side)
}

// Adds a sentence to a pairing, so that it has this place.
pub fn Alignment.add_sentence(edit self, place: Place, piece: Piece) {
  require place.at < @pairings.size and place.index <= @pairings[place.at].on(place.side).size
  claim differ_only_at(old @pairings, @pairings, place.at)
  claim @pairings[place.at].value
    == (old @pairings)[place.at].with_added(place.side, place.index, piece, @last_change)
  claim is_edit(old self, self, place.side)

  @last_change += 1
  @pairings[place.at] =
    Frozen.of(@pairings[place.at].with_added(place.side, place.index, piece, @last_change))
  proof marks.adding_carries_on(
    (old @pairings)[place.at].on(place.side),
    @pairings[place.at].on(place.side),
    place.index,
  )
  proof marks.editing_keeps_marks(old self, self, place.at, place.side)
}

// Adds a sentence that has no partner yet.
pub fn Alignment.add_pairing(edit self, at: Size, side: Side, piece: Piece) {
  require at <= @pairings.size
  claim @pairings.size == (old @pairings).size + 1 and @pairings.without(at) == old @pairings
  claim @pairings[at].on(side)
    == [Sentence { space: piece.space, text: piece.text, agreed: "", change: @last_change }]
  claim @pairings[at].on(side.other()).is_empty() and not @pairings[at].is_pinned
  claim @pairings[at].needs_review() and is_edit(old self, self, side)

  @last_change += 1
  added = [Sentence.added(piece, @last_change)]
  pair = if side is :left { Pairing.of(added, []) } else { Pairing.of([], added) }
  @pairings.insert(at, Frozen.of(pair))
  proof marks.splicing_keeps_marks(old @pairings, @pairings, at, at)
}

// Undoes the change to one sentence, which then comes after this spacing.
pub fn Alignment.put_back(edit self, place: Place, space: Str) {
  require place.at < @pairings.size and place.index < @pairings[place.at].on(place.side).size
  claim is_put_back(old self, self, place, (old @pairings)[place.at].on(place.side)[place.index])

  (side, other) = (place.side, place.side.other())
  undone = @pairings[place.at].on(side)[place.index].change
  @pairings[place.at] = Frozen.of(@pairings[place.at].as_it_was(side, place.index, space))
  spec restored = @pairings

  // A partner that it marked may be in another pairing by now.
  if undone is some(change) { @pairings = without_marks_for(@pairings, other, change) }

  proof releasing_undoes(old @pairings, restored, @pairings, place, undone)
  proof same_pieces_same_text(old @pairings, @pairings, other)
}

// This only clears the marks of one pairing.
pub fn Alignment.confirm(edit self, at: Size) {
  require at < @pairings.size
  claim match (old @pairings)[at].confirmed() {
    some(pair) => differ_only_at(old @pairings, @pairings, at) and @pairings[at].value == pair
    none => @pairings == (old @pairings).without(at)
  }

  claim has_same_texts(old self, self)

  match @pairings[at].confirmed() {
    some(pair) => @pairings[at] = Frozen.of(pair)
    none => _ = @pairings.remove(at)
  }

  // What's dropped from each text had already left its file.
  proof confirming_keeps_text(old @pairings, @pairings, at, :left)
  proof confirming_keeps_text(old @pairings, @pairings, at, :right)
}

pub fn Alignment.set_pin(edit self, at: Size, is_pinned: Bool) {
  require at < @pairings.size
  claim differ_only_at(old @pairings, @pairings, at) and @pairings[at].is_pinned == is_pinned
  claim @pairings[at].left == (old @pairings)[at].left
  claim @pairings[at].right == (old @pairings)[at].right
  claim has_same_texts(old self, self)

  @pairings[at] = Frozen.of(@pairings[at].with_pin(is_pinned))
  prove reading(@pairings, :left) == reading(old @pairings, :left)
  prove reading(@pairings, :right) == reading(old @pairings, :right)
}

// Accepts the difference between a pairing's figures, or withdraws that, and does nothing else.
pub fn Alignment.set_acceptance(edit self, at: Size, is_accepted: Bool) {
  require at < @pairings.size
  claim differ_only_at(old @pairings, @pairings, at)
  claim @pairings[at].value == (old @pairings)[at].with_acceptance(is_accepted)
  claim has_same_texts(old self, self)

  @pairings[at] = Frozen.of(@pairings[at].with_acceptance(is_accepted))
  prove reading(@pairings, :left) == reading(old @pairings, :left)
  prove reading(@pairings, :right) == reading(old @pairings, :right)
}

// Gives each sentence of a pairing one of its own, with no partner and no pin.
pub fn Alignment.break_up(edit self, at: Size) {
  require at < @pairings.size
  claim regroups(old @pairings, @pairings) and has_same_texts(old self, self)

  spec count = (old @pairings)[at].left.size + (old @pairings)[at].right.size
  claim @pairings.size == (old @pairings).size - 1 + count
  claim every alone in @pairings[at..at + count] {
    alone.left.size + alone.right.size == 1 and not alone.is_pinned
  }

  // The other pairings keep their sentences, marks and pins.
  claim @pairings[..at] == (old @pairings)[..at]
  claim @pairings[at + count..] == (old @pairings)[at + 1..]

  pair = @pairings[at]
  shapes = List.filled(pair.left.size, Shape { left: 1, right: 0 })
    + List.filled(pair.right.size, Shape { left: 0, right: 1 })
  @pairings = spliced(@pairings, at, at + 1, cut(pair.left, pair.right, shapes))
  proof regrouping_is_harmless(old @pairings, @pairings)
}

// Makes one pinned pairing out of some sentences of a stretch of pairings, which `left` and `right`
// count from the stretch's start. What's left of the stretch on either side is paired afresh.
pub fn Alignment.pin_together(edit self, stretch: Span, left: Span, right: Span) {
  require stretch.end <= @pairings.size and (left.start < left.end or right.start < right.end)
  claim regroups(old @pairings, @pairings) and has_same_texts(old self, self)

  // Those sentences, and no others, make up the one pin of what the stretch has become.
  claim if succeeds {
    is_pinned_once(
      @pairings[stretch.start..@pairings.size - ((old @pairings).size - stretch.end)],
      left,
      right,
    )
  }

  // No other pin is disturbed.
  claim fails == (old @pairings)[stretch.start..stretch.end].any(pair => pair.is_pinned)
  claim if fails { self == old self }
  claim @pairings.first_items(stretch.start) == (old @pairings)[..stretch.start]
  claim @pairings.last_items((old @pairings).size - stretch.end) == (old @pairings)[stretch.end..]

  affected = @pairings[stretch.start..stretch.end]
  if affected.any(pair => pair.is_pinned) { fail PinInTheWay {} }

  middle = around_pin(
    sentences(affected, :left),
    sentences(affected, :right),
    left,
    right,
    @length_ratio(),
  )
  kept = with_acceptances(affected, middle)
  proof acceptances_keep_reading(middle, kept)
  proof acceptances_keep_pin(middle, kept, left, right)
  @pairings = spliced(@pairings, stretch.start, stretch.end, kept)
  proof regrouping_is_harmless(old @pairings, @pairings)
}

// Pairs each stretch between two pins afresh.
pub fn Alignment.realign(edit self) {
  claim regroups(old @pairings, @pairings) and has_same_texts(old self, self)
  claim pins(@pairings) == pins(old @pairings)

  ratio = @length_ratio()
  var done = Pairings(), start: Size = 0
  for at, pair in @pairings {
    // No pin has been passed since `start`.
    invariant start <= at and @pairings[start..at].all(between => not between.is_pinned)

    // `done` regroups everything before `start`, with the same pins.
    invariant regroups(@pairings[..start], done) and pins(done) == pins(@pairings[..start])
    invariant accepts_nothing(@pairings[..start], done)

    if pair.is_pinned {
      stretch = paired_afresh(@pairings[start..at], ratio)
      proof stretch_keeps_pins(@pairings[..start], @pairings[start..at], done, stretch)
      done += stretch
      proof pin_stays_put(@pairings[..at], done, pair)
      done.push(pair)
      start = at + 1
    }
  }

  rest = paired_afresh(@pairings[start..], ratio)
  proof stretch_keeps_pins(@pairings[..start], @pairings[start..], done, rest)
  @pairings = done + rest
  proof regrouping_is_harmless(old @pairings, @pairings)
}

fn Alignment.length_ratio(self) -> F64 {
  aligner.length_ratio(
    clues_of(sentences(@pairings, :left)),
    clues_of(sentences(@pairings, :right)),
  )
}

fn paired_afresh(stretch: [Frozen<Pairing>], ratio: F64) -> Pairings {
  claim regroups(stretch, result) and result.all(pair => not pair.is_pinned)
  claim accepts_nothing(stretch, result)

  fresh = pair_up(sentences(stretch, :left), sentences(stretch, :right), ratio)
  kept = with_acceptances(stretch, fresh)
  proof acceptances_keep_reading(fresh, kept)
  kept
}

// `after` regroups `before`. A pairing that has come through that as it was keeps its acceptance.
fn with_acceptances(before: [Frozen<Pairing>], after: [Frozen<Pairing>]) -> Pairings {
  proved require after.all(pair => not pair.is_accepted)
  claim differ_only_in_acceptances(after, result) and accepts_nothing(before, result)

  (old_starts, new_starts) = (starts(before), starts(after))
  List.filled_by(after.size, at => {
    from = old_starts.partition_point(start => start < new_starts[at])
    if old_starts.get(from) == new_starts[at]
        and old_starts.get(from + 1) == new_starts[at + 1]
        and before[from].acceptance_covers(after[at]) {
      Frozen.of(after[at].with_acceptance(true))
    } else {
      after[at]
    }
  })
}

// How many sentences of each text come before each pairing, and then before the end.
fn starts(pairings: [Frozen<Pairing>]) -> List<(Int, Int)> {
  var found: List<(Int, Int)> = [(0, 0)]
  for at, pair in pairings {
    found.push((found[at].0 + pair.left.size, found[at].1 + pair.right.size))
  }

  found
}

fn around_pin(
  left: [Sentence],
  right: [Sentence],
  on_left: Span,
  on_right: Span,
  ratio: F64,
) -> Pairings {
  claim reads_as(result, :left, left) and reads_as(result, :right, right)
  claim is_pinned_once(result, on_left, on_right) and result.all(pair => not pair.is_accepted)

  pin = Pairing.of(
    left[on_left.start..on_left.end],
    right[on_right.start..on_right.end],
    is_pinned: true,
  )
  var pairings = pair_up(left[..on_left.start], right[..on_right.start], ratio)
  pairings.push(Frozen.of(pin))
  pairings + pair_up(left[on_left.end..], right[on_right.end..], ratio)
}

fn spliced(
  pairings: [Frozen<Pairing>],
  from: Size,
  to: Size,
  middle: [Frozen<Pairing>],
) -> Pairings {
  proved require from <= to <= pairings.size and regroups(pairings[from..to], middle)
  claim regroups(pairings, result) and result == pairings[..from] + middle + pairings[to..]
  claim if accepts_nothing(pairings[from..to], middle) { accepts_nothing(pairings, result) }

  // Join the head to the middle.
  proof regroupings_join(pairings[..from], pairings[from..to], pairings[..from], middle)

  // Then join those to the tail.
  proof regroupings_join(pairings[..to], pairings[to..], pairings[..from] + middle, pairings[to..])
  pairings[..from] + middle + pairings[to..]
}

fn without_marks_for(pairings: [Frozen<Pairing>], side: Side, change: Int) -> Pairings {
  claim result.size == pairings.size
  claim every at, pair in pairings { is_released(pair, result[at], side, change) }

  pairings.map(pair => {
    if pair.on(side).any(sentence => sentence.marked_for.has(change)) {
      Frozen.of(pair.without_marks_for(side, change))
    } else {
      pair
    }
  })
}

pub spec fn differ_only_at(before: [Frozen<Pairing>], after: [Frozen<Pairing>], at: Int) -> Bool {
  before.size == after.size and every i in 0..before.size { i == at or after[i] == before[i] }
}

// All that there is to each pairing, but for the spacing that its deleted sentences remember.
pub spec fn but_for_surroundings(
  pairings: [Frozen<Pairing>],
) -> [(Bool, Bool, [Sentence], [Sentence])] {
  pairings.map(
    pair => (
      pair.is_pinned,
      pair.is_accepted,
      pair.left.map(s => Sentence { ..s, surroundings: none }),
      pair.right.map(s => Sentence { ..s, surroundings: none }),
    )
  )
}

// `after` is `before` with one pairing confirmed, and every other one as it was.
pub spec fn confirms(before: [Frozen<Pairing>], after: [Frozen<Pairing>], at: Size) -> Bool {
  but_for_surroundings(after) == but_for_surroundings(match before[at].confirmed() {
    some(agreed) => before[..at] + [Frozen.of(agreed)] + before[at + 1..]
    none => before.without(at)
  })
}

// The same pairings, with the same sentences, marks and pins.
pub spec fn differ_only_in_acceptances(
  before: [Frozen<Pairing>],
  after: [Frozen<Pairing>],
) -> Bool {
  before.size == after.size and every i in 0..before.size {
    after[i].left == before[i].left
      and after[i].right == before[i].right
      and after[i].is_pinned == before[i].is_pinned
  }
}

fn sentences(pairings: [Frozen<Pairing>], side: Side) -> List<Sentence> {
  claim result == reading(pairings, side)

  pairings.flat_map(pair => if side is :left { pair.left } else { pair.right })
}

fn as_sentences(pieces: [Piece]) -> List<Sentence> {
  claim if pieces.all(piece => piece.text != "") { pairing.written(result) == pieces }

  pieces.map(piece => Sentence { space: piece.space, text: piece.text })
}

// A changed sentence is judged by what it used to say, since that's what its partner translates.
fn clues_of(text: [Sentence]) -> List<Clues> {
  text.map(sentence => {
    words = if sentence.agreed is some(agreed) and not agreed.is_empty() {
      agreed
    } else {
      sentence.text
    }

    Clues.of(words, sentence.starts_line())
  })
}

fn pair_up(left: [Sentence], right: [Sentence], ratio: F64) -> Pairings {
  claim reads_as(result, :left, left) and reads_as(result, :right, right)
  claim result.all(pair => not pair.is_pinned and not pair.is_accepted)
  claim if left.all(s => s.agreed is none) and right.all(s => s.agreed is none) {
    reading(result, :left) == left and reading(result, :right) == right
  }

  pairings = cut(left, right, aligner.align(clues_of(left), clues_of(right), ratio))

  // If nothing has been changed, neither text has cause for a mark.
  proof no_change_no_cause(pairings, :left)
  proof no_change_no_cause(pairings, :right)
  pairings
}

fn cut(left: [Sentence], right: [Sentence], shapes: [Shape]) -> Pairings {
  proved require shapes.sum(s => s.left) == left.size and shapes.sum(s => s.right) == right.size
  claim reads_as(result, :left, left) and reads_as(result, :right, right)
  claim result.all(pair => not pair.is_pinned and not pair.is_accepted)
  claim result.size == shapes.size and every k, shape in shapes {
    result[k].left.size == shape.left and result[k].right.size == shape.right
  }

  var pairings = Pairings(), i: Size = 0, j: Size = 0
  for at, shape in shapes {
    invariant i == shapes[..at].sum(s => s.left) and j == shapes[..at].sum(s => s.right)
    invariant reads_as(pairings, :left, left[..i]) and reads_as(pairings, :right, right[..j])

    pairings.push(Frozen.of(Pairing.of(left[i..i + shape.left], right[j..j + shape.right])))
    i += shape.left
    j += shape.right
  }

  pairings
}
