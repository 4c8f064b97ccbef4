// Both texts, as a list of pairings. A text is what its side of the pairings says when they're read
// in order, so a sentence can't be in two pairings or in none, and two pairings can't cross. This
// file makes an alignment and reads it, and its parts change it.
part alignment/edits, alignment/regrouping, alignment/specs, proofs/alignment

import ./acceptances { accepts_nothing }
import ./aligner { Shape }
import ./clues { Clues }
import ./marks { is_edit, keeps_marks }
import ./pairing { Pairing, Sentence, Side, keeps, unknown_change }
import ./prose { Margins, Piece, Prose }
import ./spacing/gaps { Surroundings }
import ./spacing/spills { Spill }
import ./undoing { is_put_back, is_released, is_respaced, releasing_undoes }

// The pairings are shared, so that a copy of an alignment is cheap.
pub type Pairings = List<Frozen<Pairing>>

pub type Alignment {
  pub readonly pairings: Pairings,
  left_margins: Margins,
  right_margins: Margins,
  // No change has a higher number than this, and no mark is for one that has.
  last_change: Int = unknown_change,
}
  // Only confirming or putting back can clear a mark, and no sentence is ever reworded unnoticed.
  claim every method except [confirm, put_back] { keeps_marks(old @pairings, @pairings) }
  claim every method except [set_acceptance] { accepts_nothing(old @pairings, @pairings) }

// A sentence, by its pairing and its position there. An empty side has one place, at index 0.
pub data Place { at: Size, side: Side, index: Size = 0 }

pub fn Place.is_before(self, other: Place) -> Bool { (@at, @index) < (other.at, other.index) }

// This may be past the end of its side of the pairing.
pub fn Place.next(self) -> Place { Place { ..self, index: @index + 1 } }

// The positions from `start` up to but not including `end`.
pub data Span { start: Size, end: Size } where start <= end

pub fn Alignment.of(left_text: Str, right_text: Str) -> Alignment {
  claim is_fresh(result, :left, prose.split(left_text))
    and is_fresh(result, :right, prose.split(right_text))
  claim every pair in result.pairings { not pair.is_pinned and not pair.is_accepted }

  // The texts come back byte for byte.
  claim contents(result, :left) == left_text and contents(result, :right) == right_text

  (left, right) = (prose.split(left_text), prose.split(right_text))
  (left_sentences, right_sentences) = (as_sentences(left.pieces), as_sentences(right.pieces))
  ratio = aligner.length_ratio(clues_of(left_sentences), clues_of(right_sentences))
  Alignment {
    pairings: pair_up(left_sentences, right_sentences, ratio),
    left_margins: left.margins,
    right_margins: right.margins,
  }
}

// The margins start out empty. Numbers up to `last_change` are taken, even if no pairing has them.
pub fn Alignment.from_pairings(
  pairings: [Frozen<Pairing>],
  last_change: Int = unknown_change,
) -> Alignment {
  claim result.pairings == pairings

  margins = prose.split("").margins
  Alignment {
    pairings,
    left_margins: margins,
    right_margins: margins,
    last_change: max(last_change, highest_change(pairings)),
  }
}

// A mark can outlast its change, and a new change mustn't be taken for that one.
pub fn highest_change(pairings: [Frozen<Pairing>]) -> Int {
  var highest = unknown_change
  for pair in pairings {
    for side in Side.all {
      for sentence in pair.on(side) {
        if sentence.change is some(change) { highest = max(highest, change) }
        for change in sentence.marked_for { highest = max(highest, change) }
      }
    }
  }

  highest
}

// One of the texts, as its file holds it.
pub fn Alignment.text(self, side: Side) -> Text {
  claim result == contents(self, side)

  @prose(side).text()
}

pub fn Alignment.prose(self, side: Side) -> Prose {
  Prose { pieces: @pieces(side), margins: @margins(side) }
}

// Each sentence that's in the text, in order.
pub fn Alignment.pieces(self, side: Side) -> List<Piece> {
  sentences(@pairings, side)
    .filter(sentence => not sentence.is_deleted())
    .map(sentence => Piece { space: sentence.space, text: sentence.text })
}

pub fn Alignment.margins(self, side: Side) -> read Margins {
  if side is :left { @left_margins } else { @right_margins }
}

pub fn Alignment.set_margins(edit self, side: Side, margins: Margins) {
  claim @pairings == old @pairings and @margins(side) == margins
  claim is_edit(old self, self, side)

  if side is :left { @left_margins = margins } else { @right_margins = margins }
}

// The place of each sentence that's in the text, in order.
pub fn Alignment.places(self, side: Side) -> List<Place> {
  claim every place in result { place.side == side }

  var places = List<Place>()
  for at, pair in @pairings {
    for index, sentence in pair.on(side) {
      if not sentence.is_deleted() { places.push(Place { at, side, index }) }
    }
  }

  places
}

// Says whether there's a sentence at this place, even a deleted one.
pub fn Alignment.has(self, place: Place) -> Bool {
  place.at < @pairings.size and place.index < @pairings[place.at].on(place.side).size
}

// Returns none on an empty side.
pub fn Alignment.sentence(self, place: Place) -> Sentence? {
  (try @pairings.get(place.at)).on(place.side).get(place.index)
}

fn sentences(pairings: [Frozen<Pairing>], side: Side) -> List<Sentence> {
  claim result == reading(pairings, side)

  pairings.flat_map(pair => if side is :left { pair.left } else { pair.right })
}

fn as_sentences(pieces: [Piece]) -> List<Sentence> {
  claim if pieces.all(piece => piece.text != "") { pairing.written(result) == pieces }

  pieces.map(piece => Sentence { space: piece.space, text: piece.text })
}
