// Takes in a text that was changed outside the editor, as if each change had been typed here.
import ./alignment { Alignment, Place }
import ./division
import ./editing
import ./marks { is_edit }
import ./matching { Part }
import ./pairing { Pairing, Side }
import ./prose { Piece, Prose }
import ./spills

// Makes one side read as `text`, and returns how many sentences were changed, added or deleted.
pub fn catch_up(edit paired: Alignment, side: Side, text: Str) -> Int {
  claim is_edit(old paired, paired, side)

  var now = prose.split(text)
  old_margins = copy paired.margins(side)
  paired.set_margins(side, now.margins)

  if paired.text(side) == text { return 0 }

  earlier = copy paired.pairings
  was = Prose { pieces: paired.pieces(side), margins: old_margins }
  now.pieces = division.restored(was.pieces, now.pieces)
  (places, own, pieces) = (paired.places(side), was.pieces[..], now.pieces[..])
  before = own.map(piece => prose.plain(piece.text))
  after = pieces.map(piece => prose.plain(piece.text))

  // This works backward, so that adding sentences doesn't move the places that are still to come.
  var old_end = before.size, new_end = after.size, count = 0
  for (i, j) in reverse [(-1, -1)] + matching.successors(parts(own, before), parts(pieces, after)) {
    invariant is_edit(old paired, paired, side)

    (deleted, added) = (places[i + 1..old_end], pieces[j + 1..new_end])
    count += deleted.size + added.size
    for offset, place in deleted {
      paired.rewrite(place, Piece { space: own[i + 1 + offset].space, text: "" })
    }

    if i < 0 {
      _ = editing.insert(edit paired, Place { at: 0, side }, added)
    } else {
      _ = editing.insert(edit paired, places[i].next(), added)
      paired.rewrite(places[i], pieces[j])
      keep_acceptance(edit paired, places[i], earlier[places[i].at])
      if before[i] != after[j] {
        count += 1
        spills.note_outside(edit paired, places[i], was, i, now, j)
      }
    }

    (old_end, new_end) = (i, j)
  }

  count
}

// The sentences are taken in one at a time, so a figure that has moved between two of a pairing's
// own seems for a moment to have changed.
fn keep_acceptance(edit paired: Alignment, place: Place, was: Pairing) {
  now = paired.pairings[place.at]
  if was.acceptance_covers(now) and now.on(place.side).size == was.on(place.side).size {
    paired.set_acceptance(place.at, true)
  }
}

fn parts(pieces: [Piece], words: [Text]) -> List<Part> {
  List.filled_by(pieces.size, at => Part.of(pieces[at].space, words[at]))
}
