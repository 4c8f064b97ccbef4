// Takes in a text that was changed outside the editor, as if each change had been typed here.
// revision.stet works out what the changes are.
import ./alignment { Alignment, Place }
import ./editing
import ./marks { is_edit }
import ./pairing { Side }
import ./prose { Piece }
import ./revision { Revision }
import ./spacing/gaps { Gap }
import ./spacing/refitting { Stretch }
import ./spacing/spills

// The pairings before any change was taken in, and the place there of each sentence of the text.
data Before { paired: Alignment, side: Side, places: List<Place> }
  where places.all(place => place.side == side)

// Makes one side read as `text`, and returns how many sentences were changed, added or deleted.
pub fn catch_up(edit paired: Alignment, side: Side, text: Str) -> Int {
  claim is_edit(old paired, paired, side)

  after = prose.split(text)
  if paired.margins(side) == after.margins and paired.text(side) == text { return 0 }

  before = Before { paired: copy paired, side, places: paired.places(side) }
  revision = Revision.of(paired.prose(side), after)
  paired.set_margins(side, revision.after.margins)

  // This works backward, so that adding sentences doesn't move the places that are still to come.
  for n in reverse 0..revision.kept.size + 1 {
    // Each step is an edit, and so all of them together are one.
    invariant is_edit(old paired, paired, side)

    take_in_stretch(edit paired, before, revision, n)
    if revision.above(n) is some(kept) {
      place = before.places[kept.before]
      paired.rewrite(place, revision.after.pieces[kept.after])
      keep_acceptance(edit paired, place, before.paired)
    }
  }

  record_spills(edit paired, before, revision)
  revision.change_count()
}

// Deletes the old sentences of stretch `n`, and puts its new ones around them.
fn take_in_stretch(edit paired: Alignment, before: Before, revision: Revision, n: Size) {
  claim is_edit(old paired, paired, before.side)

  (old_span, new_span) = (revision.deleted(n), revision.added(n))
  deleted = before.places[old_span.start..old_span.end]
  for place in deleted {
    space = before.paired.sentence(place)?.space else panic("the text had this sentence")
    paired.rewrite(place, Piece { space, text: "" })
  }

  start = before.places.get(old_span.start - 1)?.next() else Place { at: 0, side: before.side }
  old_gaps =
    [gaps.before(before.paired, start)] + deleted.map(place => gaps.after(before.paired, place))
  stretch = Stretch {
    was: old_gaps.map(gap => converted(gap, revision.new_newline)),
    deleted,
    now: List.filled_by(
      new_span.end - new_span.start + 1,
      k => Text(revision.after.gap(new_span.start + k)),
    ),
    is_above_reworded: revision.above(n)?.is_reworded == true,
    is_below_reworded: revision.below(n)?.is_reworded == true,
  }

  fill(edit paired, start, stretch, revision.after.pieces[new_span.start..new_span.end])
}

// Puts the added sentences in a stretch that begins at `start`, around its deleted ones.
fn fill(edit paired: Alignment, start: Place, stretch: Stretch, added: [Piece]) {
  proved require stretch.was[0].side == start.side
  claim is_edit(old paired, paired, start.side)

  var above = added
  if stretch.has_deleted() {
    (gap, count) = stretch.refitted(paired.margins(start.side).paragraph_break())
    gaps.remember(edit paired, gap)
    _ = editing.insert(edit paired, gap.deleted[gap.deleted.size - 1].next(), added[count..])
    above = added[..count]
  }

  _ = editing.insert(edit paired, start, above)
}

// If all of a text's line endings have been converted, so are those of its deleted sentences.
fn converted(gap: Gap, new_newline: Text?) -> Gap {
  newline = new_newline else return gap
  Gap { ..gap, parts: gap.parts.map(part => prose.with_newlines(part, newline)) }
}

// The sentences are taken in one at a time, so a figure that has moved between two of a pairing's
// own seems for a moment to have changed.
fn keep_acceptance(edit paired: Alignment, place: Place, before: Alignment) {
  claim if is_edit(before, old paired, place.side) { is_edit(before, paired, place.side) }

  (was, now) = (before.pairings[place.at], paired.pairings[place.at])
  if was.acceptance_covers(now) and now.on(place.side).size == was.on(place.side).size {
    paired.set_acceptance(place.at, true)
  }
}

// This comes last, since it compares the gaps beside each reworded sentence with what they were.
fn record_spills(edit paired: Alignment, before: Before, revision: Revision) {
  claim is_edit(old paired, paired, before.side)

  places = paired.places(before.side)
  for kept in revision.kept {
    if kept.is_reworded {
      spills.record_outside(
        edit paired,
        places[kept.after],
        before.paired,
        before.places[kept.before],
      )
    }
  }
}
