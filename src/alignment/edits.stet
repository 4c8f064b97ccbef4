// The changes to one sentence or one pairing, which leave every other sentence with its partners.
part of alignment

pub fn Alignment.rewrite(edit self, place: Place, piece: Piece) {
  require @has(place)
  claim differ_only_at(old @pairings, @pairings, place.at)
  claim @pairings[place.at].value
    == (old @pairings)[place.at].rewritten(place.side, place.index, piece, old @last_change + 1)
  claim is_edit(old self, self, place.side)

  change = @last_change + 1
  pair = @pairings[place.at].rewritten(place.side, place.index, piece, change)
  if pair.on(place.side)[place.index].change == change { @last_change = change }
  @edit_in_place(place, pair)
}

pub fn Alignment.respace(edit self, place: Place, piece: Piece) {
  require @has(place)
  proved require prose.has_same_words(
    piece.text,
    @pairings[place.at].on(place.side)[place.index].text,
  )
  claim differ_only_at(old @pairings, @pairings, place.at)
  claim @pairings[place.at].value
    == (old @pairings)[place.at].respaced(place.side, place.index, piece)
  claim is_edit(old self, self, place.side) and marks.has_same_reviews(old self, self)
  claim if piece.text == (old @pairings)[place.at].on(place.side)[place.index].text {
    is_respaced(old self, self)
  }

  @edit_in_place(place, @pairings[place.at].respaced(place.side, place.index, piece))
}

pub fn Alignment.add_spill(edit self, place: Place, spill: Spill) {
  require @has(place)
  claim is_edit(old self, self, place.side)

  @edit_in_place(place, @pairings[place.at].with_spill(place.side, place.index, spill))
}

pub fn Alignment.set_surroundings(edit self, place: Place, surroundings: Surroundings) {
  require @has(place)
  claim is_edit(old self, self, place.side) and marks.has_same_reviews(old self, self)
  claim is_respaced(old self, self) and has_same_texts(old self, self)
  claim but_for_surroundings(@pairings) == but_for_surroundings(old @pairings)

  pair = @pairings[place.at].with_surroundings(place.side, place.index, surroundings)
  @edit_in_place(place, pair)

  // A deleted sentence's surroundings aren't in the file.
  spec (was, now) = ((old @pairings)[place.at], @pairings[place.at])
  proof marks_are_not_written(was.on(place.side), now.on(place.side))
  proof splicing_keeps_text(old @pairings, place.at, place.at + 1, [now], place.side)
}

// Replaces the pairing at this place with one that has the same sentences, each at its own
// position.
fn Alignment.edit_in_place(edit self, place: Place, take pair: Pairing) {
  proved require place.at < @pairings.size
    and marks.is_edit_in_place(@pairings[place.at], pair, place.side)
  claim is_edit(old self, self, place.side)

  @pairings[place.at] = Frozen.of(pair)
  proof marks.carries_on_in_place(
    (old @pairings)[place.at].on(place.side),
    @pairings[place.at].on(place.side),
  )
  proof marks.editing_keeps_marks(old self, self, place.at, place.side)
}

// Adds a sentence to a pairing, so that it has this place.
pub fn Alignment.add_sentence(edit self, place: Place, piece: Piece) {
  require place.at < @pairings.size and place.index <= @pairings[place.at].on(place.side).size
  claim differ_only_at(old @pairings, @pairings, place.at)
  claim @pairings[place.at].value
    == (old @pairings)[place.at].with_added(place.side, place.index, piece, @last_change)
  claim is_edit(old self, self, place.side)

  @last_change += 1
  @pairings[place.at] =
    Frozen.of(@pairings[place.at].with_added(place.side, place.index, piece, @last_change))
  proof marks.adding_carries_on(
    (old @pairings)[place.at].on(place.side),
    @pairings[place.at].on(place.side),
    place.index,
  )
  proof marks.editing_keeps_marks(old self, self, place.at, place.side)
}

// Adds a sentence that has no partner yet.
pub fn Alignment.add_pairing(edit self, at: Size, side: Side, piece: Piece) {
  require at <= @pairings.size
  claim @pairings.size == (old @pairings).size + 1 and @pairings.without(at) == old @pairings
  claim @pairings[at].on(side)
    == [Sentence { space: piece.space, text: piece.text, agreed: "", change: @last_change }]
  claim @pairings[at].on(side.other()).is_empty() and not @pairings[at].is_pinned
  claim @pairings[at].needs_review() and is_edit(old self, self, side)

  @last_change += 1
  added = [Sentence.added(piece, @last_change)]
  pair = if side is :left { Pairing.of(added, []) } else { Pairing.of([], added) }
  @pairings.insert(at, Frozen.of(pair))
  proof marks.splicing_keeps_marks(old @pairings, @pairings, at, at)
}

// Undoes the change to one sentence, which then comes after this spacing.
pub fn Alignment.put_back(edit self, place: Place, space: Str) {
  require @has(place)
  claim is_put_back(old self, self, place, (old @pairings)[place.at].on(place.side)[place.index])

  (side, other) = (place.side, place.side.other())
  undone = @pairings[place.at].on(side)[place.index].change
  @pairings[place.at] = Frozen.of(@pairings[place.at].as_it_was(side, place.index, space))
  spec restored = @pairings

  // A partner that it marked may be in another pairing by now.
  if undone is some(change) { @pairings = without_marks_for(@pairings, other, change) }

  proof releasing_undoes(old @pairings, restored, @pairings, place, undone)
  proof same_pieces_same_text(old @pairings, @pairings, other)
}

// This only clears the marks of one pairing.
pub fn Alignment.confirm(edit self, at: Size) {
  require at < @pairings.size
  claim match (old @pairings)[at].confirmed() {
    some(pair) => differ_only_at(old @pairings, @pairings, at) and @pairings[at].value == pair
    none => @pairings == (old @pairings).without(at)
  }

  claim has_same_texts(old self, self)

  match @pairings[at].confirmed() {
    some(pair) => @pairings[at] = Frozen.of(pair)
    none => _ = @pairings.remove(at)
  }

  // What's dropped from each text had already left its file.
  proof confirming_keeps_text(old @pairings, @pairings, at, :left)
  proof confirming_keeps_text(old @pairings, @pairings, at, :right)
}

pub fn Alignment.set_pin(edit self, at: Size, is_pinned: Bool) {
  require at < @pairings.size
  claim differ_only_at(old @pairings, @pairings, at) and @pairings[at].is_pinned == is_pinned
  claim @pairings[at].left == (old @pairings)[at].left
  claim @pairings[at].right == (old @pairings)[at].right
  claim has_same_texts(old self, self)

  @pairings[at] = Frozen.of(@pairings[at].with_pin(is_pinned))
  prove reading(@pairings, :left) == reading(old @pairings, :left)
  prove reading(@pairings, :right) == reading(old @pairings, :right)
}

// Accepts the difference between a pairing's figures, or withdraws that, and does nothing else.
pub fn Alignment.set_acceptance(edit self, at: Size, is_accepted: Bool) {
  require at < @pairings.size
  claim differ_only_at(old @pairings, @pairings, at)
  claim @pairings[at].value == (old @pairings)[at].with_acceptance(is_accepted)
  claim has_same_texts(old self, self)

  @pairings[at] = Frozen.of(@pairings[at].with_acceptance(is_accepted))
  prove reading(@pairings, :left) == reading(old @pairings, :left)
  prove reading(@pairings, :right) == reading(old @pairings, :right)
}

fn without_marks_for(pairings: [Frozen<Pairing>], side: Side, change: Int) -> Pairings {
  claim result.size == pairings.size
  claim every at, pair in pairings { is_released(pair, result[at], side, change) }

  pairings.map(pair => {
    if pair.on(side).any(sentence => sentence.marked_for.has(change)) {
      Frozen.of(pair.without_marks_for(side, change))
    } else {
      pair
    }
  })
}
