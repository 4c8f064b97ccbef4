// A rewording can change the spacing at either end of its sentence. That spills into the gap beside
// it, so the sentence keeps a record by which `w` can undo it. With → for a tab, there are two
// kinds:
//
// - Emptying the last column of `Cod→500` leaves the sentence `Cod`, and *adds* a → to the gap at
//   its ending. `w` takes that out again.
// - If another program turns `→14→40` into `Ling→14→40`, it has *replaced* the indent → with
//   nothing. `w` puts the old indent back.
import ../alignment { Alignment, Place }
import ../marks { has_same_reviews, is_edit }
import ../prose
import ../undoing { is_respaced }
import ./gaps { Gap }
import ./spaces { End }

// `spacing` is what the rewording left at that end.
pub data Spill { end: End, spacing: Text, kind: Kind }

// `gap_breaks` is from `own_breaks`, and shows whether lines have since come or gone there. Nothing
// reads `saved_breaks`, but pairings.json has a count for every spill.
pub type Kind = added(gap_breaks: Int) | replaced(Replaced, saved_breaks: Int)

// What used to be all the spacing at that end of the sentence's line, or between two columns.
pub data Replaced {
  in_file: Text,
  // In the sentence's own part of the gap. It has none if that edge of the line is a deleted one's.
  own: Text?,
  is_line_edge: Bool,
}

// Both kinds have this one shape in pairings.json.
pub data SavedSpill { end: End, spacing: Text, gap_breaks: Int, replaced: Replaced? = none }

pub Spill is StandIn {
  is_lossless = true

  fn stand_in(self) -> SavedSpill {
    match @kind {
      :added(gap_breaks) => SavedSpill { end: @end, spacing: @spacing, gap_breaks }
      :replaced(replaced, gap_breaks) => SavedSpill {
        end: @end,
        spacing: @spacing,
        gap_breaks,
        replaced,
      }
    }
  }

  fn from_stand_in(take saved: SavedSpill) -> Spill? {
    kind: Kind = match saved.replaced {
      none => :added(saved.gap_breaks)
      some(replaced) => :replaced(replaced, saved.gap_breaks)
    }

    Spill { end: saved.end, spacing: saved.spacing, kind }
  }
}

// Puts spacing in the gap at this end of the sentence, for good.
pub fn put(edit paired: Alignment, place: Place, end: End, spacing: Str) {
  claim is_edit(old paired, paired, place.side) and has_same_reviews(old paired, paired)

  if spacing.is_empty() { return }

  gap = gaps.beside(paired, place, end)
  space = end.adding(gap.space, spacing)
  gaps.set(edit paired, Gap { ..gap.with_part(end, end.adding(gap.part(end), spacing)), space })
}

// Puts it there as part of a rewording, with which it will go again.
pub fn add(edit paired: Alignment, place: Place, end: End, spacing: Str) {
  claim is_edit(old paired, paired, place.side)

  put(edit paired, place, end, spacing)
  record_added(edit paired, place, end, spacing)
}

fn record_added(edit paired: Alignment, place: Place, end: End, spacing: Str) {
  claim is_edit(old paired, paired, place.side)

  if spacing.is_empty() { return }

  gap_breaks = own_breaks(paired, gaps.beside(paired, place, end), end)
  record(edit paired, place, Spill { end, spacing, kind: :added(gap_breaks) })
}

fn record(edit paired: Alignment, place: Place, spill: Spill) {
  claim is_edit(old paired, paired, place.side)

  if paired.sentence(place)?.earlier_wording() is not none { paired.add_spill(place, spill) }
}

// Another program has reworded the sentence that `before` has at `old_place`. Whatever it did to
// the ends of that sentence's line, or to the tabs beside it, is part of that change.
pub fn record_outside(edit paired: Alignment, place: Place, before: Alignment, old_place: Place) {
  claim is_edit(old paired, paired, place.side)

  for end in End.all {
    (was, now) = (gaps.beside(before, old_place, end), gaps.beside(paired, place, end))
    (had, has) = (end.on_line(was.space), end.on_line(now.space))
    is_line_edge = was.is_at_line_edge() and now.is_at_line_edge()

    // Within a line, a deleted sentence has the old spacing in its keeping.
    if had == has or not is_line_edge and not now.deleted.is_empty() { continue }

    if is_line_edge or is_between_columns(was) and is_between_columns(now) {
      record(edit paired, place, replacement(was, now, end, is_line_edge))
    } else if end.other().removing(has, had) is some(added) {
      // Other spacing has only spilled if it lay between words that the sentence has lost.
      words = (before.sentence(old_place)?.text else "", paired.sentence(place)?.text else "")
      if has_shed(words.0, words.1, end, added) { record_added(edit paired, place, end, added) }
    }
  }
}

fn is_between_columns(gap: Gap) -> Bool { not gap.is_at_line_edge() and gap.space.has('\t') }

fn replacement(was: Gap, now: Gap, end: End, is_line_edge: Bool) -> Spill {
  is_own = [was, now].all(gap => gap.has_own_line_edge(end) == is_line_edge)
  own = if is_own { some(end.on_line(was.part(end))) } else { none }
  replaced = Replaced { in_file: end.on_line(was.space), own, is_line_edge }
  Spill {
    end,
    spacing: end.on_line(now.space),
    kind: :replaced(replaced, prose.line_breaks(now.space)),
  }
}

// Says whether a sentence could have left this spacing at one end, by losing its words there.
pub fn has_shed(was: Str, now: Str, end: End, spacing: Str) -> Bool {
  end.removing(lost(was, now, end), spacing) is not none
}

// All the spacing that `was` had beyond the word that `now` has at this end.
fn lost(was: Str, now: Str, end: End) -> Text {
  (words, kept) = (prose.spaced_words(was), prose.spaced_words(now))
  spaces = words.map(word => word.0)
  if end is :opening {
    first = words.find_where(word => word.1 == kept[0].1) else return ""
    return spaces[..first + 1].join("")
  }

  last = words.find_last_where(word => word.1 == kept[kept.size - 1].1) else return ""
  spaces[last + 1..].join("")
}

// Undoes a spill, as far as what has been done to its gap since then allows.
pub fn take_back(edit paired: Alignment, place: Place, spill: Spill) {
  claim is_edit(old paired, paired, place.side) and is_respaced(old paired, paired)

  gap = gaps.beside(paired, place, spill.end)
  mended = match spill.kind {
    :added(gap_breaks) => without_added(paired, gap, spill, gap_breaks) else return
    :replaced(replaced, _) => with_replaced_back(paired, gap, spill, replaced)
  }

  gaps.set(edit paired, mended)
}

// Returns none if the spacing has to stay, or isn't there any more.
fn without_added(paired: Alignment, gap: Gap, spill: Spill, gap_breaks: Int) -> Gap? {
  claim if result is some(mended) { mended.side == gap.side }

  end = spill.end
  if own_breaks(paired, gap, end) != gap_breaks { return none }

  // A sentence that was added since may have nothing else to set it off.
  rest = try end.removing(gap.part(end), spill.spacing)
  if rest.is_empty() and is_needed(paired, gap, end) { return none }
  gap.with_part(end, rest).closed(paired)
}

// The old spacing goes back in the sentence's own part and in the file, which can differ while a
// neighbor is deleted. Each is left alone if something else has been put there since.
fn with_replaced_back(paired: Alignment, gap: Gap, spill: Spill, replaced: Replaced) -> Gap {
  claim result.side == gap.side

  (end, part) = (spill.end, gap.part(spill.end))
  var mended = copy gap
  if replaced.own is some(own) and is_in_own_part(gap, spill, replaced) {
    mended = gap.with_part(end, end.with_on_line(part, own)).closed(paired)
  }

  if is_on_inherited_edge(paired, gap, spill, replaced) {
    mended.space = end.with_on_line(gap.space, replaced.in_file)
  }

  mended
}

// This is the usual layout, as in `→14→40`. The sentence's own part still has what was spilled, and
// is still a line's edge or still between two columns.
fn is_in_own_part(gap: Gap, spill: Spill, replaced: Replaced) -> Bool {
  gap.has_own_line_edge(spill.end) == replaced.is_line_edge
    and spill.end.on_line(gap.part(spill.end)) == spill.spacing
}

// Once `It is allowed.` is deleted from `→It is allowed.→14→40`, the figures begin the line with an
// indent that isn't theirs. It may be that indent that was replaced.
fn is_on_inherited_edge(paired: Alignment, gap: Gap, spill: Spill, replaced: Replaced) -> Bool {
  end = spill.end
  if not replaced.is_line_edge or not gap.is_at_line_edge() { return false }
  if end.on_line(gap.space) != spill.spacing { return false }
  if not gap.deleted.is_empty() { return true }

  // The deletion may since have been confirmed. But a line that a neighbor's rewording has begun or
  // ended isn't the one that was changed.
  replaced.own is none and own_breaks(paired, gap, end) == prose.line_breaks(gap.part(end))
}

// Counts the line breaks in the sentence's own part. The neighbor's spills are left out, since they
// may be taken back before or after this one's.
fn own_breaks(paired: Alignment, gap: Gap, end: End) -> Int {
  count = prose.line_breaks(gap.part(end))
  place = gap.neighbor(end) else return count
  neighbor = paired.sentence(place) else panic("a gap's places have sentences")
  count - neighbor.spills
    .filter(spill => spill.end != end)
    .sum(spill => prose.line_breaks(spill.spacing))
}

// Says whether the sentence and its neighbor at this end would run together with no spacing.
fn is_needed(paired: Alignment, gap: Gap, end: End) -> Bool {
  neighbor = gap.neighbor(end) else return false
  place = if end is :opening { neighbor } else { gap.above else panic("it's below the sentence") }
  upper = paired.sentence(place) else panic("a gap's places have sentences")
  not "{upper.text}{upper.agreed else ""}".chars.any(prose.is_wide_stop)
}
