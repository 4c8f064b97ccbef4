// Takes in a text that was changed outside the editor, as if each change had been typed here.
import ./alignment { Alignment, Place }
import ./division
import ./editing
import ./spacing/gaps { Gap }
import ./marks { is_edit }
import ./matching
import ./sequences { Part }
import ./pairing { Side }
import ./prose { Piece, Prose }
import ./spacing/refitting { Stretch }
import ./spacing/spills

// Makes one side read as `text`, and returns how many sentences were changed, added or deleted.
pub fn catch_up(edit paired: Alignment, side: Side, text: Str) -> Int {
  claim is_edit(old paired, paired, side)

  var now = prose.split(text)
  earlier = copy paired
  paired.set_margins(side, now.margins)

  if paired.text(side) == text and earlier.margins(side) == now.margins { return 0 }

  was = Prose { pieces: earlier.pieces(side), margins: earlier.margins(side) }
  now.pieces = division.restored(was.pieces, now.pieces)
  (places, own, pieces) = (paired.places(side), was.pieces[..], now.pieces[..])
  before = own.map(piece => prose.plain(piece.text))
  after = pieces.map(piece => prose.plain(piece.text))
  matches = matching.successors(parts(own, before), parts(pieces, after))
  endings = (prose.sole_newline(was.text()), prose.sole_newline(text))

  // This works backward, so that adding sentences doesn't move the places that are still to come.
  var old_end = before.size, new_end = after.size, count = 0
  for (i, j) in reverse [(-1, -1)] + matches {
    invariant is_edit(old paired, paired, side)

    (deleted, added) = (places[i + 1..old_end], pieces[j + 1..new_end])
    count += deleted.size + added.size
    for offset, place in deleted {
      paired.rewrite(place, Piece { space: own[i + 1 + offset].space, text: "" })
    }

    start = if i < 0 { Place { at: 0, side } } else { places[i].next() }
    old_gaps = [gaps.before(earlier, start)] + deleted.map(place => gaps.after(earlier, place))
    stretch = Stretch {
      was: old_gaps.map(gap => converted(gap, endings)),
      deleted,
      now: List.filled_by(added.size + 1, n => Text(now.gap(j + 1 + n))),
      is_above_reworded: i >= 0 and before[i] != after[j],
      is_below_reworded: before.get(old_end) != after.get(new_end),
    }

    fill(edit paired, start, stretch, added)
    if i >= 0 {
      paired.rewrite(places[i], pieces[j])
      keep_acceptance(edit paired, places[i], earlier)
    }

    (old_end, new_end) = (i, j)
  }

  (new_places, reworded) = (paired.places(side), matches.filter(((i, j)) => before[i] != after[j]))
  for (i, j) in reworded {
    spills.record_outside(edit paired, new_places[j], earlier, places[i])
  }

  count + reworded.size
}

// Puts the added sentences in a stretch that begins at `start`, around its deleted ones.
fn fill(edit paired: Alignment, start: Place, stretch: Stretch, added: [Piece]) {
  proved require stretch.was[0].side == start.side
  claim is_edit(old paired, paired, start.side)

  var above = added
  if stretch.has_deleted() {
    (gap, count) = stretch.refitted(paired.margins(start.side).paragraph_break())
    gaps.remember(edit paired, gap)
    _ = editing.insert(edit paired, gap.deleted[gap.deleted.size - 1].next(), added[count..])
    above = added[..count]
  }

  _ = editing.insert(edit paired, start, above)
}

// If all of a text's line endings have been converted, so are those of its deleted sentences.
fn converted(gap: Gap, endings: (Text?, Text?)) -> Gap {
  (some(from), some(to)) = endings else return gap
  if from == to { return gap }
  Gap { ..gap, parts: gap.parts.map(part => prose.with_newlines(part, to)) }
}

// The sentences are taken in one at a time, so a figure that has moved between two of a pairing's
// own seems for a moment to have changed.
fn keep_acceptance(edit paired: Alignment, place: Place, earlier: Alignment) {
  claim if is_edit(earlier, old paired, place.side) { is_edit(earlier, paired, place.side) }

  (was, now) = (earlier.pairings[place.at], paired.pairings[place.at])
  if was.acceptance_covers(now) and now.on(place.side).size == was.on(place.side).size {
    paired.set_acceptance(place.at, true)
  }
}

fn parts(pieces: [Piece], words: [Text]) -> List<Part> {
  List.filled_by(pieces.size, at => Part.of(pieces[at].space, words[at]))
}
