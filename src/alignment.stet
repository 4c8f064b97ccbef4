// Both texts, as a list of pairings. A text is what its side of the pairings says when they're read
// in order, so a sentence can't be in two pairings or in none, and two pairings can't cross. The
// claims show that pairing them up leaves that reading alone.
import ./aligner
import ./clues { Clues }
import ./pairing { Pairing, Sentence, Side, keeps }
import ./prose { Margins, Piece, Prose }

// The pairings are shared, so that a copy of an alignment is cheap.
pub type Pairings = List<Frozen<Pairing>>

pub type Alignment {
  pub readonly pairings: Pairings,
  left_margins: Margins,
  right_margins: Margins,
}

// A sentence, by its pairing and its position there. An empty side has one place, at index 0.
pub data Place { at: Size, side: Side, index: Size = 0 }

pub fn Place.is_before(self, other: Place) -> Bool { (@at, @index) < (other.at, other.index) }

pub spec fn reading(pairings: [Frozen<Pairing>], side: Side) -> [Sentence] {
  pairings.flat_map(pair => if side is :left { pair.left } else { pair.right })
}

pub fn Alignment.of(left_text: Str, right_text: Str) -> Alignment {
  (left, right) = (prose.split(left_text), prose.split(right_text))
  (left_sentences, right_sentences) = (as_sentences(left.pieces), as_sentences(right.pieces))
  ratio = aligner.length_ratio(clues_of(left_sentences), clues_of(right_sentences))
  Alignment {
    pairings: pair_up(left_sentences, right_sentences, ratio),
    left_margins: left.margins,
    right_margins: right.margins,
  }
}

// One of the texts, as its file holds it.
pub fn Alignment.text(self, side: Side) -> Text {
  pieces = sentences(@pairings, side)
    .filter(sentence => not sentence.is_deleted())
    .map(sentence => Piece { space: sentence.space, text: sentence.text })
  Prose { pieces, margins: @margins(side) }.text()
}

pub fn Alignment.margins(self, side: Side) -> read Margins {
  if side is :left { @left_margins } else { @right_margins }
}

// The place of each sentence that's in the text, in order.
pub fn Alignment.places(self, side: Side) -> List<Place> {
  var places = List<Place>()
  for at, pair in @pairings {
    for index, sentence in pair.on(side) {
      if not sentence.is_deleted() { places.push(Place { at, side, index }) }
    }
  }

  places
}

// Returns none on an empty side.
pub fn Alignment.sentence(self, place: Place) -> Sentence? {
  (try @pairings.get(place.at)).on(place.side).get(place.index)
}

pub fn Alignment.rewrite(edit self, place: Place, piece: Piece) {
  require place.at < @pairings.size and place.index < @pairings[place.at].on(place.side).size
  claim differ_only_at(old @pairings, @pairings, place.at)
  claim @pairings[place.at].value
    == (old @pairings)[place.at].rewritten(place.side, place.index, piece)

  @pairings[place.at] = Frozen.of(@pairings[place.at].rewritten(place.side, place.index, piece))
}

// Adds a sentence to a pairing, so that it has this place.
pub fn Alignment.add_sentence(edit self, place: Place, piece: Piece) {
  require place.at < @pairings.size and place.index <= @pairings[place.at].on(place.side).size
  claim differ_only_at(old @pairings, @pairings, place.at)
  claim @pairings[place.at].value
    == (old @pairings)[place.at].with_added(place.side, place.index, piece)

  @pairings[place.at] = Frozen.of(@pairings[place.at].with_added(place.side, place.index, piece))
}

// Adds a sentence that has no partner yet.
pub fn Alignment.add_pairing(edit self, at: Size, side: Side, piece: Piece) {
  require at <= @pairings.size
  claim @pairings.size == (old @pairings).size + 1 and @pairings.without(at) == old @pairings
  claim @pairings[at].needs_review()

  added = [Sentence.added(piece)]
  pair = if side is :left { Pairing.of(added, []) } else { Pairing.of([], added) }
  @pairings.insert(at, Frozen.of(pair))
}

// This is the only method that clears marks, and it only clears those of one pairing.
pub fn Alignment.confirm(edit self, at: Size) {
  require at < @pairings.size
  claim match (old @pairings)[at].confirmed() {
    some(pair) => differ_only_at(old @pairings, @pairings, at) and @pairings[at].value == pair
    none => @pairings == (old @pairings).without(at)
  }

  match @pairings[at].confirmed() {
    some(pair) => @pairings[at] = Frozen.of(pair)
    none => _ = @pairings.remove(at)
  }
}

spec fn differ_only_at(before: [Frozen<Pairing>], after: [Frozen<Pairing>], at: Int) -> Bool {
  before.size == after.size and every i in 0..before.size { i == at or after[i] == before[i] }
}

fn sentences(pairings: [Frozen<Pairing>], side: Side) -> List<Sentence> {
  claim result == reading(pairings, side)

  pairings.flat_map(pair => if side is :left { pair.left } else { pair.right })
}

fn as_sentences(pieces: [Piece]) -> List<Sentence> {
  pieces.map(piece => Sentence { space: piece.space, text: piece.text })
}

fn clues_of(text: [Sentence]) -> List<Clues> {
  text.map(sentence => Clues.of(sentence.text, sentence.starts_line()))
}

fn pair_up(left: [Sentence], right: [Sentence], ratio: F64) -> Pairings {
  claim keeps(left, reading(result, :left)) and keeps(right, reading(result, :right))

  cut(left, right, aligner.align(clues_of(left), clues_of(right), ratio))
}

fn cut(left: [Sentence], right: [Sentence], shapes: [aligner.Shape]) -> Pairings {
  proved require shapes.sum(s => s.left) == left.size and shapes.sum(s => s.right) == right.size
  claim keeps(left, reading(result, :left)) and keeps(right, reading(result, :right))

  var pairings = Pairings(), i: Size = 0, j: Size = 0
  for at, shape in shapes {
    invariant i == shapes[..at].sum(s => s.left) and j == shapes[..at].sum(s => s.right)
    invariant i <= left.size and j <= right.size
    invariant keeps(left[..i], reading(pairings, :left))
    invariant keeps(right[..j], reading(pairings, :right))

    pairings.push(Frozen.of(Pairing.of(left[i..i + shape.left], right[j..j + shape.right])))
    i += shape.left
    j += shape.right
  }

  pairings
}
