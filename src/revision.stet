// What another program has done to a text, worked out by comparing its two versions.
import ./alignment { Span }
import ./division
import ./matching
import ./prose { Piece, Prose }
import ./sequences { Part }

// A sentence that both versions have, by its position in each.
pub data Kept { before: Size, after: Size, is_reworded: Bool }

// The kept sentences divide both versions into stretches, whose sentences were all deleted or
// added. Stretch n comes just before `kept[n]`, and the last one ends the text.
pub data Revision {
  old_count: Size,
  // The new version, with its unchanged sentences divided as they were.
  after: Prose,
  kept: List<Kept>,
  // If all the line endings have been converted, what they now are.
  new_newline: Text?,
}

pub fn Revision.of(before: Prose, take after: Prose) -> Revision {
  new_newline = conversion(before, after)
  after.pieces = division.restored(before.pieces, after.pieces)
  Revision {
    old_count: before.pieces.size,
    kept: kept_of(before.pieces, after.pieces),
    after,
    new_newline,
  }
}

// The positions that stretch `n` has in the old version.
pub fn Revision.deleted(self, n: Size) -> Span {
  Span {
    start: @above(n).map(kept => kept.before + 1) else 0,
    end: @below(n)?.before else @old_count,
  }
}

// The positions that it has in the new version.
pub fn Revision.added(self, n: Size) -> Span {
  Span {
    start: @above(n).map(kept => kept.after + 1) else 0,
    end: @below(n)?.after else @after.pieces.size,
  }
}

pub fn Revision.above(self, n: Size) -> Kept? { @kept.get(n - 1) }

pub fn Revision.below(self, n: Size) -> Kept? { @kept.get(n) }

// How many sentences were deleted, added or reworded.
pub fn Revision.change_count(self) -> Int {
  (deleted, added) = (@old_count - @kept.size, @after.pieces.size - @kept.size)
  deleted + added + @kept.count(kept => kept.is_reworded)
}

fn kept_of(before: [Piece], after: [Piece]) -> List<Kept> {
  old_words = before.map(piece => prose.plain(piece.text))
  new_words = after.map(piece => prose.plain(piece.text))
  matching.successors(parts(before, old_words), parts(after, new_words)).map(((i, j)) => {
    Kept { before: i, after: j, is_reworded: old_words[i] != new_words[j] }
  })
}

fn parts(pieces: [Piece], words: [Text]) -> List<Part> {
  List.filled_by(pieces.size, at => Part.of(pieces[at].space, words[at]))
}

fn conversion(before: Prose, after: Prose) -> Text? {
  (from, to) = (try prose.sole_newline(before.text()), try prose.sole_newline(after.text()))
  if from == to { none } else { to }
}
