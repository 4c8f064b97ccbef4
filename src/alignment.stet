// Both texts, as a list of pairings. A text is what its side of the pairings says when they're read
// in order, so a sentence can't be in two pairings or in none, and two pairings can't cross. The
// claims show that pairing them up leaves that reading alone.
import ./aligner
import ./clues { Clues }
import ./pairing { Pairing, Sentence, Side }
import ./prose

// The pairings are shared, so that a copy of an alignment is cheap.
pub type Pairings = List<Frozen<Pairing>>

pub type Alignment {
  pub readonly pairings: Pairings,
  // The spacing after the last sentence of each text.
  left_ending: Text,
  right_ending: Text,
}

// A sentence, by its pairing and its position there. An empty side has one place, at index 0.
pub data Place { at: Size, side: Side, index: Size = 0 }

pub spec fn reading(pairings: [Frozen<Pairing>], side: Side) -> [Sentence] {
  pairings.flat_map(pair => if side is :left { pair.left } else { pair.right })
}

pub fn Alignment.of(left_text: Str, right_text: Str) -> Alignment {
  (left, right) = (prose.split(left_text), prose.split(right_text))
  (left_sentences, right_sentences) = (as_sentences(left.pieces), as_sentences(right.pieces))
  ratio = aligner.length_ratio(clues_of(left_sentences), clues_of(right_sentences))
  Alignment {
    pairings: pair_up(left_sentences, right_sentences, ratio),
    left_ending: left.ending,
    right_ending: right.ending,
  }
}

// One of the texts, as its file holds it.
pub fn Alignment.text(self, side: Side) -> Text {
  var text = ""
  for sentence in sentences(@pairings, side) { text.add("{sentence.space}{sentence.text}") }
  text + if side is :left { @left_ending } else { @right_ending }
}

fn sentences(pairings: [Frozen<Pairing>], side: Side) -> List<Sentence> {
  claim result == reading(pairings, side)

  pairings.flat_map(pair => if side is :left { pair.left } else { pair.right })
}

fn as_sentences(pieces: [prose.Piece]) -> List<Sentence> {
  pieces.map(piece => Sentence { space: piece.space, text: piece.text })
}

fn clues_of(text: [Sentence]) -> List<Clues> {
  List.filled_by(text.size, at => {
    Clues.of(text[at].text, at == 0 or prose.line_breaks(text[at].space) > 0)
  })
}

fn pair_up(left: [Sentence], right: [Sentence], ratio: F64) -> Pairings {
  claim reading(result, :left) == left and reading(result, :right) == right

  cut(left, right, aligner.align(clues_of(left), clues_of(right), ratio))
}

fn cut(left: [Sentence], right: [Sentence], shapes: [aligner.Shape]) -> Pairings {
  proved require shapes.sum(s => s.left) == left.size and shapes.sum(s => s.right) == right.size
  claim reading(result, :left) == left and reading(result, :right) == right

  var pairings = Pairings(), i: Size = 0, j: Size = 0
  for at, shape in shapes {
    invariant i == shapes[..at].sum(s => s.left) and j == shapes[..at].sum(s => s.right)
    invariant i <= left.size and j <= right.size
    invariant reading(pairings, :left) == left[..i] and reading(pairings, :right) == right[..j]

    pairings.push(Frozen.of(Pairing.of(left[i..i + shape.left], right[j..j + shape.right])))
    i += shape.left
    j += shape.right
  }

  pairings
}
