// A change can leave spacing at either end of a sentence, such as the tab before an emptied column.
// That spills into the gap beside it, and has to leave the gap when the old wording comes back.
import ./alignment { Alignment, Place }
import ./gaps
import ./marks { is_edit }
import ./prose

pub type End = opening | ending

// `gap_breaks` counts the line breaks of the gap, with this spacing in it.
pub data Spill { end: End, spacing: Text, gap_breaks: Int }

// Remembers that `spacing` is now in `gap`, which is at this end of the sentence.
pub fn note(edit paired: Alignment, place: Place, end: End, spacing: Str, gap: Str) {
  claim is_edit(old paired, paired, place.side)

  if spacing.is_empty() or paired.sentence(place)?.earlier_wording() is none { return }
  paired.add_spill(place, Spill { end, spacing, gap_breaks: prose.line_breaks(gap) })
}

// Takes the spacing out of the gap beside the sentence, if it's still there.
pub fn take_back(edit paired: Alignment, place: Place, spill: Spill) {
  number = gaps.before(paired, place) + if spill.end is :opening { 0 } else { 1 }
  gap = gaps.get(paired, place.side, number)
  if prose.line_breaks(gap) != spill.gap_breaks { return }

  rest = match spill.end {
    :opening => gap.strip_suffix(spill.spacing) else return
    :ending => gap.strip_prefix(spill.spacing) else return
  }

  // A sentence that was added since may have nothing else to set it off.
  if rest.is_empty() and gaps.is_needed(paired, place.side, number) { return }
  gaps.set(edit paired, place.side, number, rest)
}
