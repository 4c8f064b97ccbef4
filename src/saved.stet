// What's kept between runs: the pairings, with their sentences, pins and marks.
import json { Json }
import ./alignment { Alignment }
import ./marks { keeps_marks }
import ./outside
import ./pairing { Pairing, Side }
import ./prose { Piece }

data Saved { pairings: List<Pairing> }

Saved is Json { is_saved = true }

// The texts were given in the other order when the pairings were saved.
pub data Swapped {}

pub fn encode(paired: Alignment) -> Text {
  json.encode(Saved { pairings: paired.pairings.map(pair => pair.value) }) + "\n"
}

// Returns the saved pairings, brought up to date with the texts, and how many sentences that
// changed.
pub fn resume(contents: [u8], left: Str, right: Str) -> (Alignment, Int) {
  claim if succeeds {
    keeps_marks(
      without_blank_lines(json.decode_saved<Saved>(contents).pairings).map(pair => Frozen.of(pair)),
      result.0.pairings,
    )
  }

  var paired =
    Alignment.from_pairings(without_blank_lines(json.decode_saved<Saved>(contents).pairings))
  empty_blank_lines(edit paired)

  // One text that's in its place settles the order, whatever has become of the other.
  (left_fit, right_fit) = (fit(paired, :left, left), fit(paired, :right, right))
  if max(left_fit, right_fit) <= 0 and min(left_fit, right_fit) < 0 { fail Swapped {} }

  count = outside.catch_up(edit paired, :left, left) + outside.catch_up(edit paired, :right, right)
  (paired, count)
}

// Every mark that's saved is there in the next run, whatever has been done to the texts meanwhile.
pub proof fn marks_outlast_a_restart(paired: Alignment, left: Str, right: Str) {
  claim if resume(encode(paired), left, right) returns resumed {
    keeps_marks(
      without_blank_lines(paired.pairings.map(pair => pair.value)).map(pair => Frozen.of(pair)),
      resumed.0.pairings,
    )
  }
}

fn without_blank_lines(pairings: [Pairing]) -> List<Pairing> {
  // No sentence is lost that has a word, a mark or a change.
  claim result.flat_map(pair => pair.left)
    == pairings.flat_map(pair => pair.left).filter(s => s.matters())
  claim result.flat_map(pair => pair.right)
    == pairings.flat_map(pair => pair.right).filter(s => s.matters())

  pairings.filter_map(pair => pair.without_blank_lines())
}

// A blank line that has a mark waits to be confirmed as a deleted sentence does.
fn empty_blank_lines(edit paired: Alignment) {
  claim keeps_marks(old paired.pairings, paired.pairings)

  for place in paired.places(:left) + paired.places(:right) {
    if paired.sentence(place) is some(sentence) and not prose.has_words(sentence.text) {
      paired.rewrite(place, Piece { space: sentence.space, text: "" })
    }
  }
}

// How many more of its sentences a text shares with this side than with the other.
fn fit(paired: Alignment, side: Side, text: Str) -> Int {
  shared_count(paired, side, text) - shared_count(paired, side.other(), text)
}

fn shared_count(paired: Alignment, side: Side, text: Str) -> Size {
  known = Set.of(prose.split(paired.text(side)).pieces.map(piece => piece.text))
  Set.of(prose.split(text).pieces.map(piece => piece.text)).intersection(known).size
}
