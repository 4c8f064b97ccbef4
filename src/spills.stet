// A change can leave spacing at either end of a sentence, such as the tab before an emptied column.
// That spills into the gap beside it, and has to leave the gap when the old wording comes back.
import ./alignment { Alignment, Place }
import ./gaps { Gap }
import ./marks { has_same_reviews, is_edit }
import ./prose { Margins, Piece, Prose }
import ./spacing { cut_indent, cut_tail }
import ./undoing { is_respaced }

pub type End = opening | ending

// `gap_breaks` counts the line breaks of the gap, with this spacing in it but not a neighbor's.
pub data Spill { end: End, spacing: Text, gap_breaks: Int }

// Puts spacing in the gap at this end of the sentence.
pub fn put(edit paired: Alignment, place: Place, end: End, spacing: Str) {
  claim is_edit(old paired, paired, place.side) and has_same_reviews(old paired, paired)

  if spacing.is_empty() { return }

  gap = beside(paired, place, end)
  space = end.adding(gap.space, spacing)
  gaps.set(edit paired, Gap { ..end.with_part(gap, end.adding(end.part(gap), spacing)), space })
}

// Remembers that a rewording has put that spacing there.
pub fn note(edit paired: Alignment, place: Place, end: End, spacing: Str) {
  claim is_edit(old paired, paired, place.side)

  if spacing.is_empty() { return }

  gap_breaks = own_breaks(paired, beside(paired, place, end), end)
  record(edit paired, place, Spill { end, spacing, gap_breaks })
}

fn record(edit paired: Alignment, place: Place, spill: Spill) {
  claim is_edit(old paired, paired, place.side)

  if paired.sentence(place)?.earlier_wording() is not none { paired.add_spill(place, spill) }
}

// Another program has reworded sentence `i` of `earlier`, as sentence `j` of `later`. Its spacing
// has spilled if it lost the words at one end, and what lay between them is now there on its line.
pub fn note_outside(
  edit paired: Alignment,
  place: Place,
  earlier: Prose,
  i: Size,
  later: Prose,
  j: Size,
) {
  claim is_edit(old paired, paired, place.side)

  (was, now) = (earlier.pieces[i].text, later.pieces[j].text)
  (before, after) = (later.gap(j), later.gap(j + 1))
  indent = cut_indent(before).1.strip_prefix(cut_indent(earlier.gap(i)).1)
  if indent is some(spacing) and spacing != "" and lost(was, now, :opening).ends_with(spacing) {
    record(edit paired, place, Spill {
      end: :opening,
      spacing,
      gap_breaks: prose.line_breaks(before),
    })
  }

  tail = cut_tail(after).0.strip_suffix(cut_tail(earlier.gap(i + 1)).0)
  if tail is some(spacing) and spacing != "" and lost(was, now, :ending).starts_with(spacing) {
    record(edit paired, place, Spill {
      end: :ending,
      spacing,
      gap_breaks: prose.line_breaks(after),
    })
  }
}

// An older folder doesn't say what margins its sentences had. They're taken to be those of the text
// that they've become, less any spacing that seems to have spilled there.
pub fn likely_margins(earlier: [Piece], text: Str) -> Margins {
  later = prose.split(text)
  var margins = later.margins
  if earlier.first() is some(was) and later.pieces.first() is some(now) {
    (rest, indent) = cut_indent(later.margins.opening)
    if lost(was.text, now.text, :opening).ends_with(indent) { margins.opening = rest }
  }

  if earlier.last() is some(was) and later.pieces.last() is some(now) {
    (tail, rest) = cut_tail(later.margins.ending)
    if lost(was.text, now.text, :ending).starts_with(tail) { margins.ending = rest }
  }

  margins
}

// All the spacing that `was` had beyond the word that `now` has at this end.
fn lost(was: Str, now: Str, end: End) -> Text {
  (words, kept) = (prose.spaced_words(was), prose.spaced_words(now))
  spaces = words.map(word => word.0)
  if end is :opening {
    first = words.find_where(word => word.1 == kept[0].1) else return ""
    return spaces[..first + 1].join("")
  }

  last = words.find_last_where(word => word.1 == kept[kept.size - 1].1) else return ""
  spaces[last + 1..].join("")
}

// Takes the spacing out of the gap beside the sentence, if it's still there.
pub fn take_back(edit paired: Alignment, place: Place, spill: Spill) {
  claim is_edit(old paired, paired, place.side) and is_respaced(old paired, paired)

  end = spill.end
  gap = beside(paired, place, end)
  if own_breaks(paired, gap, end) != spill.gap_breaks { return }

  rest = end.removing(end.part(gap), spill.spacing) else return

  // A sentence that was added since may have nothing else to set it off.
  if rest.is_empty() and is_needed(paired, gap, end) { return }
  gaps.set(edit paired, end.with_part(gap, rest).closed(paired))
}

// The neighbor's spills are left out, since they may be taken back before or after this one's.
fn own_breaks(paired: Alignment, gap: Gap, end: End) -> Int {
  count = prose.line_breaks(end.part(gap))
  place = end.neighbor(gap) else return count
  neighbor = paired.sentence(place) else panic("a gap's places have sentences")
  count - neighbor.spills
    .filter(spill => spill.end != end)
    .sum(spill => prose.line_breaks(spill.spacing))
}

// Says whether the sentence and its neighbor at this end would run together with no spacing.
fn is_needed(paired: Alignment, gap: Gap, end: End) -> Bool {
  neighbor = end.neighbor(gap) else return false
  place = if end is :opening { neighbor } else { gap.above else panic("it's below the sentence") }
  upper = paired.sentence(place) else panic("a gap's places have sentences")
  not "{upper.text}{upper.agreed else ""}".chars.any(prose.is_wide_stop)
}

fn beside(paired: Alignment, place: Place, end: End) -> Gap {
  claim result.side == place.side

  if end is :opening { gaps.before(paired, place) } else { gaps.after(paired, place) }
}

// The sentence's own part of the gap at this end.
fn End.part(self, gap: Gap) -> Text { gap.parts[@part_number(gap)] }

fn End.with_part(self, gap: Gap, part: Str) -> Gap {
  claim result.side == gap.side

  var parts = copy gap.parts
  parts[@part_number(gap)] = part
  Gap { ..gap, parts }
}

fn End.part_number(self, gap: Gap) -> Size {
  if self is :opening { gap.deleted.size } else { 0 }
}

// The sentence on the other side of that part, which may be a deleted one.
fn End.neighbor(self, gap: Gap) -> Place? {
  if self is :opening {
    gap.deleted.last() else gap.above
  } else {
    gap.deleted.first() else gap.below
  }
}

fn End.adding(self, space: Str, spacing: Str) -> Text {
  if self is :opening { "{space}{spacing}" } else { "{spacing}{space}" }
}

fn End.removing(self, space: Str, spacing: Str) -> Text? {
  if self is :opening { try space.strip_suffix(spacing) } else { try space.strip_prefix(spacing) }
}
