// A change can leave spacing at either end of a sentence, such as the tab before an emptied column.
// That spills into the gap beside it, and has to leave the gap when the old wording comes back.
import ../alignment { Alignment, Place }
import ./gaps { Gap }
import ../marks { has_same_reviews, is_edit }
import ../prose { Margins, Piece }
import ./spaces { End, cut_indent, cut_tail }
import ../undoing { is_respaced }

// `gap_breaks` counts the line breaks of the gap, with this spacing in it but not a neighbor's.
pub data Spill { end: End, spacing: Text, gap_breaks: Int, replaced: Replaced? = none }

// What used to be all the spacing at that end of the sentence's line, or between two columns.
pub data Replaced {
  in_file: Text,
  // In the sentence's own part of the gap. It has none if that edge of the line is a deleted one's.
  own: Text?,
  is_line_edge: Bool,
}

// Puts spacing in the gap at this end of the sentence.
pub fn put(edit paired: Alignment, place: Place, end: End, spacing: Str) {
  claim is_edit(old paired, paired, place.side) and has_same_reviews(old paired, paired)

  if spacing.is_empty() { return }

  gap = gaps.beside(paired, place, end)
  space = end.adding(gap.space, spacing)
  gaps.set(edit paired, Gap { ..gap.with_part(end, end.adding(gap.part(end), spacing)), space })
}

// Puts it there as part of a rewording, with which it will go again.
pub fn add(edit paired: Alignment, place: Place, end: End, spacing: Str) {
  claim is_edit(old paired, paired, place.side)

  put(edit paired, place, end, spacing)
  note(edit paired, place, end, spacing)
}

fn note(edit paired: Alignment, place: Place, end: End, spacing: Str) {
  claim is_edit(old paired, paired, place.side)

  if spacing.is_empty() { return }

  gap_breaks = own_breaks(paired, gaps.beside(paired, place, end), end)
  record(edit paired, place, Spill { end, spacing, gap_breaks })
}

fn record(edit paired: Alignment, place: Place, spill: Spill) {
  claim is_edit(old paired, paired, place.side)

  if paired.sentence(place)?.earlier_wording() is not none { paired.add_spill(place, spill) }
}

// Another program has reworded the sentence that `earlier` has at `old_place`. Whatever it did to
// the ends of that sentence's line, or to the tabs beside it, is part of that change.
pub fn note_outside(edit paired: Alignment, place: Place, earlier: Alignment, old_place: Place) {
  claim is_edit(old paired, paired, place.side)

  for end in End.all {
    (was, now) = (gaps.beside(earlier, old_place, end), gaps.beside(paired, place, end))
    (had, has) = (end.on_line(was.space), end.on_line(now.space))
    is_line_edge = was.is_at_line_edge() and now.is_at_line_edge()

    // Within a line, a deleted sentence has the old spacing in its keeping.
    if had == has or not is_line_edge and not now.deleted.is_empty() { continue }

    is_between_columns = [was, now].all(gap => not gap.is_at_line_edge() and gap.space.has('\t'))
    if is_line_edge or is_between_columns {
      is_own =
        was.has_own_line_edge(end) == is_line_edge and now.has_own_line_edge(end) == is_line_edge
      own = if is_own { some(end.on_line(was.part(end))) } else { none }
      replaced = Replaced { in_file: had, own, is_line_edge }
      gap_breaks = prose.line_breaks(now.space)
      record(edit paired, place, Spill { end, spacing: has, gap_breaks, replaced })
    } else {
      words = (earlier.sentence(old_place)?.text else "", paired.sentence(place)?.text else "")
      note(edit paired, place, end, spilled(words.0, words.1, end, had, has))
    }
  }
}

// Other spacing has only spilled if the sentence lost its words at that end, and what lay between
// those is what `has` adds to `had`.
fn spilled(was: Str, now: Str, end: End, had: Str, has: Str) -> Text {
  if end is :opening {
    if has.strip_prefix(had) is some(added) and lost(was, now, end).ends_with(added) {
      return added
    }
  } else if has.strip_suffix(had) is some(added) and lost(was, now, end).starts_with(added) {
    return added
  }

  ""
}

// An older folder doesn't say what margins its sentences had. They're taken to be those of the text
// that they've become, less any spacing that seems to have spilled there.
pub fn likely_margins(earlier: [Piece], text: Str) -> Margins {
  later = prose.split(text)
  var margins = later.margins
  if earlier.first() is some(was) and later.pieces.first() is some(now) {
    (rest, indent) = cut_indent(later.margins.opening)
    if lost(was.text, now.text, :opening).ends_with(indent) { margins.opening = rest }
  }

  if earlier.last() is some(was) and later.pieces.last() is some(now) {
    (tail, rest) = cut_tail(later.margins.ending)
    if lost(was.text, now.text, :ending).starts_with(tail) { margins.ending = rest }
  }

  margins
}

// All the spacing that `was` had beyond the word that `now` has at this end.
fn lost(was: Str, now: Str, end: End) -> Text {
  (words, kept) = (prose.spaced_words(was), prose.spaced_words(now))
  spaces = words.map(word => word.0)
  if end is :opening {
    first = words.find_where(word => word.1 == kept[0].1) else return ""
    return spaces[..first + 1].join("")
  }

  last = words.find_last_where(word => word.1 == kept[kept.size - 1].1) else return ""
  spaces[last + 1..].join("")
}

// Takes the spacing out of the gap beside the sentence, if it's still there.
pub fn take_back(edit paired: Alignment, place: Place, spill: Spill) {
  claim is_edit(old paired, paired, place.side) and is_respaced(old paired, paired)

  end = spill.end
  gap = gaps.beside(paired, place, end)
  if spill.replaced is some(replaced) {
    return gaps.set(edit paired, restored(paired, gap, spill, replaced))
  }

  if own_breaks(paired, gap, end) != spill.gap_breaks { return }

  rest = end.removing(gap.part(end), spill.spacing) else return

  // A sentence that was added since may have nothing else to set it off.
  if rest.is_empty() and is_needed(paired, gap, end) { return }
  gaps.set(edit paired, gap.with_part(end, rest).closed(paired))
}

// The gap with the replaced spacing back, unless something else has been put there since.
fn restored(paired: Alignment, gap: Gap, spill: Spill, replaced: Replaced) -> Gap {
  claim result.side == gap.side

  (end, part) = (spill.end, gap.part(spill.end))
  var mended = copy gap
  if replaced.own is some(own)
      and gap.has_own_line_edge(end) == replaced.is_line_edge
      and end.on_line(part) == spill.spacing {
    mended = gap.with_part(end, end.with_on_line(part, own)).closed(paired)
  }

  // The edge may be one that a deleted sentence has left it, even if that's since been confirmed.
  is_inherited = not gap.deleted.is_empty()
    or replaced.own is none and own_breaks(paired, gap, end) == prose.line_breaks(part)
  if is_inherited
      and replaced.is_line_edge
      and gap.is_at_line_edge()
      and end.on_line(gap.space) == spill.spacing {
    mended.space = end.with_on_line(gap.space, replaced.in_file)
  }

  mended
}

// The neighbor's spills are left out, since they may be taken back before or after this one's.
fn own_breaks(paired: Alignment, gap: Gap, end: End) -> Int {
  count = prose.line_breaks(gap.part(end))
  place = gap.neighbor(end) else return count
  neighbor = paired.sentence(place) else panic("a gap's places have sentences")
  count - neighbor.spills
    .filter(spill => spill.end != end)
    .sum(spill => prose.line_breaks(spill.spacing))
}

// Says whether the sentence and its neighbor at this end would run together with no spacing.
fn is_needed(paired: Alignment, gap: Gap, end: End) -> Bool {
  neighbor = gap.neighbor(end) else return false
  place = if end is :opening { neighbor } else { gap.above else panic("it's below the sentence") }
  upper = paired.sentence(place) else panic("a gap's places have sentences")
  not "{upper.text}{upper.agreed else ""}".chars.any(prose.is_wide_stop)
}
