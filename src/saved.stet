// What's kept between runs: the pairings, with their sentences, pins and marks, and the margins.
import json { Json }
import ./acceptances { accepts_nothing }
import ./alignment { Alignment, Pairings }
import ./older { keeps_saved_marks }
import ./outside
import ./pairing { Pairing, Sentence, Side, keeps, knows_causes }
import ./prose { Margins, Piece }

// A pairing without its tally of figures, which is worked out again as it's read back. The reader
// refuses one that breaks these claims.
type SavedPairing {
  left: List<Sentence>,
  right: List<Sentence>,
  is_pinned: Bool,
  is_accepted: Bool = false,
}
  claim @left.size + @right.size > 0
  claim if @left.any(s => s.agreed is not none) { @right.all(s => s.is_marked) }
  claim if @right.any(s => s.agreed is not none) { @left.all(s => s.is_marked) }

SavedPairing is Json

fn SavedPairing.of(pair: Pairing) -> SavedPairing {
  SavedPairing {
    left: pair.left,
    right: pair.right,
    is_pinned: pair.is_pinned,
    is_accepted: pair.is_accepted,
  }
}

fn SavedPairing.restored(self) -> Pairing {
  // At most, a mark in a damaged file learns of a partner's change that it left out.
  claim keeps(@left, result.left) and keeps(@right, result.right) and result.is_pinned == @is_pinned
  claim if @left.all(s => knows_causes(s, @right)) and @right.all(s => knows_causes(s, @left)) {
    result.left == @left and result.right == @right
  }

  claim result.is_accepted == (@is_accepted and result.tally.differs())

  Pairing.of(@left, @right, @is_pinned).with_acceptance(@is_accepted)
}

// All that pairings.json holds. older.stet lists what its earlier formats lack.
data Saved {
  pairings: List<SavedPairing>,
  left_margins: Margins? = none,
  right_margins: Margins? = none,
}

Saved is Json { is_saved = true }

// This takes `self`, so that a long treaty isn't held twice while it's brought up to date.
fn Saved.restored(take self) -> Pairings { @pairings.map(pair => Frozen.of(pair.restored())) }

// The texts were given in the other order when the pairings were saved.
pub data Swapped {}

// The saved pairings, brought up to date with the texts, and how many sentences that changed.
pub data Resumed { paired: Alignment, changes: Int = 0, may_be_other_texts: Bool = false }

pub fn encode(paired: Alignment) -> Text {
  saved = Saved {
    pairings: paired.pairings.map(pair => SavedPairing.of(pair)),
    left_margins: paired.margins(:left),
    right_margins: paired.margins(:right),
  }

  json.encode(saved) + "\n"
}

fn decode(contents: [u8]) -> Saved { json.decode_saved<Saved>(contents) }

// Each pairing is read back with its sentences, marks, pin and acceptance.
pub proof fn pairings_read_back(paired: Alignment) {
  claim if decode(encode(paired)) returns saved and saved.restored() returns pairings {
    pairings == paired.pairings
  }
}

pub fn resume(contents: [u8], left: Str, right: Str) -> Resumed {
  claim if succeeds {
    keeps_saved_marks(decode(contents).restored(), result.paired)
  }

  // No figures are accepted but those that were saved so, whatever has been done to the texts.
  claim if succeeds {
    accepts_nothing(decode(contents).restored(), result.paired.pairings)
  }

  saved = decode(contents)
  (left_margins, right_margins) = (saved.left_margins, saved.right_margins)
  var paired = older.upgraded(saved.restored())
  if is_swapped(paired, left, right) { fail Swapped {} }

  paired.set_margins(:left, left_margins else older.likely_margins(paired.pieces(:left), left))
  paired.set_margins(:right, right_margins else older.likely_margins(paired.pieces(:right), right))
  before = copy paired
  changes =
    outside.catch_up(edit paired, :left, left) + outside.catch_up(edit paired, :right, right)

  may_be_other_texts = not is_recognized(before, paired)
  Resumed { paired, changes, may_be_other_texts }
}

// Every mark that's saved is there in the next run, whatever has been done to the texts meanwhile.
pub proof fn marks_outlast_a_restart(paired: Alignment, left: Str, right: Str) {
  claim if resume(encode(paired), left, right) returns resumed {
    keeps_saved_marks(paired.pairings, resumed.paired)
  }

  pairings_read_back(paired)
}

// One text that's in its place settles the order, whatever has become of the other.
fn is_swapped(paired: Alignment, left: Str, right: Str) -> Bool {
  (saved_left, saved_right) = (wordings(paired.text(:left)), wordings(paired.text(:right)))
  left_fit = fit(wordings(left), saved_left, saved_right)
  if left_fit > 0 { return false }

  right_fit = fit(wordings(right), saved_right, saved_left)
  right_fit <= 0 and min(left_fit, right_fit) < 0
}

// A text's sentences as it's laid out, and as they'd be on one line, which no rewrapping changes.
fn wordings(text: Str) -> Set<Text> {
  pieces = prose.split(text).pieces + prose.split(prose.plain(text)).pieces
  Set.of(pieces.map(piece => prose.plain(piece.text)))
}

// How many more of its sentences a text shares with its own side than with the other.
fn fit(text: Set<Text>, own: Set<Text>, other: Set<Text>) -> Int {
  text.count(sentence => own.has(sentence)) - text.count(sentence => other.has(sentence))
}

// Nothing can tell other texts from a thorough rewrite, so this is the owner's rule.
fn is_recognized(before: Alignment, after: Alignment) -> Bool {
  Side.all.all(side => before.places(side).is_empty()) or Side.all.any(side => {
    kept = kept_count(before.pieces(side), after.pieces(side))
    kept >= 1 and 2 * kept >= before.places(side).size
  })
}

// How many sentences are still there, in any order. A repeated one needs a copy for each time.
fn kept_count(before: [Piece], after: [Piece]) -> Int {
  var copies = Map<Text, Int>(), kept = 0
  for piece in after { copies.increment(prose.plain(piece.text)) }
  for piece in before {
    if edit copies.get(prose.plain(piece.text)) is some(unused) and unused > 0 {
      unused -= 1
      kept += 1
    }
  }

  kept
}
