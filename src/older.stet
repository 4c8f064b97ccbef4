// Review folders that earlier versions of the program saved. pairings.json has no version number,
// so each format is known by what it lacks. They're listed from the oldest, and each also lacks all
// that the later ones do.
//
// 1. At first a line of just no-break or thin spaces was saved as a sentence. `upgraded` drops it,
//    unless it has a mark or a change.
// 2. Before saved/0003, no pairing says whether its figures are accepted. None is.
// 3. Before saved/0004, changes have no numbers, and marks don't say what they're for. `upgraded`
//    fills those in.
// 4. Before saved/0005, there are no spills. `w` leaves the spacing that a rewording left.
// 5. Before saved/0006, there are no margins, which `likely_margins` guesses. And a deleted
//    sentence has no surroundings, which makes it a bare deletion.
//
// A save writes the present format, but a bare deletion stays one until it's confirmed or written
// again.
import ./acceptances { accepts_nothing }
import ./alignment { Alignment, Pairings, reading }
import ./marks { carries_on, keeps_marks }
import ./pairing { Pairing, Sentence, Side, unknown_change }
import ./prose { Margins, Piece }
import ./spacing/spaces { End, within_paragraph }
import ./spacing/spills

// The alignment that has these saved pairings. Those of the present format are left as they are.
pub fn upgraded(saved: [Frozen<Pairing>]) -> Alignment {
  claim keeps_saved_marks(saved, result) and accepts_nothing(saved, result.pairings)

  var pairings = without_blank_lines(saved)
  last_change = number_changes(edit pairings)
  var paired = Alignment.from_pairings(pairings, last_change)
  empty_blank_lines(edit paired)
  paired
}

// This is `keeps_marks`, but for the blank lines of format 1.
pub spec fn keeps_saved_marks(saved: [Frozen<Pairing>], after: Alignment) -> Bool {
  carries_on(reading(saved, :left).filter(s => matters(s)), reading(after.pairings, :left))
    and carries_on(reading(saved, :right).filter(s => matters(s)), reading(after.pairings, :right))
}

// A blank line only matters if it has a mark or a change. Any other sentence does.
fn matters(sentence: Sentence) -> Bool {
  claim result
    == (sentence.is_marked
      or sentence.agreed is not none
      or prose.lettering(sentence.text).size > 0)

  sentence.is_marked or sentence.is_changed() or prose.has_words(sentence.text)
}

fn without_blank_lines(pairings: [Frozen<Pairing>]) -> Pairings {
  // No sentence is lost that has a word, a mark or a change.
  claim reading(result, :left) == reading(pairings, :left).filter(s => matters(s))
  claim reading(result, :right) == reading(pairings, :right).filter(s => matters(s))
  claim every pair in result {
    if pair.is_accepted { pairings.has(pair) }
  }

  pairings.filter_map(pair => what_matters_of(pair))
}

// Returns none if no sentence is left.
fn what_matters_of(pair: Frozen<Pairing>) -> Frozen<Pairing>? {
  claim (result?.left else []) == pair.left.filter(s => matters(s))
  claim (result?.right else []) == pair.right.filter(s => matters(s))
  claim if result is some(kept) and kept.is_accepted { kept == pair }

  (left, right) = (pair.left.filter(s => matters(s)), pair.right.filter(s => matters(s)))
  if left == pair.left and right == pair.right { return pair }
  if left.size + right.size == 0 { return none }
  Frozen.of(Pairing.of(left, right, pair.is_pinned))
}

// A blank line that has a mark waits to be confirmed as a deleted sentence does.
fn empty_blank_lines(edit paired: Alignment) {
  claim keeps_marks(old paired.pairings, paired.pairings)
  claim accepts_nothing(old paired.pairings, paired.pairings)

  for place in paired.places(:left) + paired.places(:right) {
    if paired.sentence(place) is some(sentence) and not prose.has_words(sentence.text) {
      paired.rewrite(place, Piece { space: sentence.space, text: "" })
    }
  }
}

// Gives each change a number, and each mark its causes. Returns the last number that's been taken.
fn number_changes(edit pairings: Pairings) -> Int {
  claim keeps_marks(old pairings, pairings) and accepts_nothing(old pairings, pairings)

  var last_change = alignment.highest_change(pairings)
  for at in 0..pairings.size {
    invariant keeps_marks(old pairings, pairings) and accepts_nothing(old pairings, pairings)

    pair = pairings[at]
    if not Side.all.any(side => pair.on(side).any(s => lacks_number(s) or lacks_cause(s))) {
      continue
    }

    spec before = pairings
    pairings[at] = Frozen.of(numbered(pair, last_change + 1))
    last_change += pair.left.size + pair.right.size
    proof marks.carries_on_in_place(before[at].left, pairings[at].left)
    proof marks.carries_on_in_place(before[at].right, pairings[at].right)
    proof marks.splicing_keeps_marks(before, pairings, at, at + 1)
    prove accepts_nothing(before, pairings)
  }

  last_change
}

fn lacks_number(sentence: Sentence) -> Bool { sentence.is_changed() and sentence.change is none }

fn lacks_cause(sentence: Sentence) -> Bool { sentence.is_marked and sentence.marked_for.is_empty() }

// Takes one number for each sentence, starting at `first`. The marks are then for those changes.
fn numbered(pair: Pairing, first: Int) -> Pairing {
  left = numbered_side(pair.left, pair.right, first)
  right = numbered_side(pair.right, pair.left, first + pair.left.size)
  fresh = Pairing.of(left, right, pair.is_pinned)
  fresh.with_acceptance(pair.acceptance_covers(fresh))
}

fn numbered_side(sentences: [Sentence], partners: [Sentence], first: Int) -> List<Sentence> {
  has_cause = partners.any(partner => partner.is_changed())
  List.filled_by(sentences.size, at => {
    var sentence = sentences[at]
    if lacks_number(sentence) { sentence.change = first + at }
    if lacks_cause(sentence) and not has_cause { sentence.marked_for = [unknown_change] }
    sentence
  })
}

// The margins that the saved sentences had are taken to be those of the text that they've become,
// less any spacing that seems to have spilled there.
pub fn likely_margins(saved: [Piece], text: Str) -> Margins {
  after = prose.split(text)
  Margins {
    ..after.margins,
    opening: less_spill(after.margins.opening, :opening, saved.first(), after.pieces.first()),
    ending: less_spill(after.margins.ending, :ending, saved.last(), after.pieces.last()),
  }
}

fn less_spill(margin: Str, end: End, before: Piece?, after: Piece?) -> Text {
  if before is some(was)
      and after is some(now)
      and spills.has_shed(was.text, now.text, end, end.on_line(margin)) {
    return end.off_line(margin)
  }

  margin
}

// A bare deletion has only the space that came before it. It has no line of its own, and its gap
// leaves it out.
pub fn is_bare_deletion(sentence: Sentence) -> Bool {
  sentence.is_deleted() and sentence.surroundings is none
}

// The space before `text`, if that's written in place of a bare deletion.
pub fn space_in_place_of(deleted: Sentence, text: Str) -> Text {
  if deleted.space is "" | " " { within_paragraph(text) } else { deleted.space }
}
