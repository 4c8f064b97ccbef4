// A change can leave spacing at either end of a sentence, such as the tab before an emptied column.
// That spills into the gap beside it, and has to leave the gap when the old wording comes back.
import ./alignment { Alignment, Place }
import ./gaps
import ./marks { is_edit }
import ./prose { Margins, Piece, Prose }
import ./undoing { is_respaced }

pub type End = opening | ending

// `gap_breaks` counts the line breaks of the gap, with this spacing in it.
pub data Spill { end: End, spacing: Text, gap_breaks: Int }

// Remembers that `spacing` is now in `gap`, which is at this end of the sentence.
pub fn note(edit paired: Alignment, place: Place, end: End, spacing: Str, gap: Str) {
  claim is_edit(old paired, paired, place.side)

  if spacing.is_empty() or paired.sentence(place)?.earlier_wording() is none { return }
  paired.add_spill(place, Spill { end, spacing, gap_breaks: prose.line_breaks(gap) })
}

// Another program has reworded sentence `i` of `earlier`, as sentence `j` of `later`. Its spacing
// has spilled if it lost the words at one end, and what lay between them is now there on its line.
pub fn note_outside(
  edit paired: Alignment,
  place: Place,
  earlier: Prose,
  i: Size,
  later: Prose,
  j: Size,
) {
  claim is_edit(old paired, paired, place.side)

  (was, now) = (earlier.pieces[i].text, later.pieces[j].text)
  (before, after) = (gap_of(later, j), gap_of(later, j + 1))
  indent = gaps.cut_indent(before).1.strip_prefix(gaps.cut_indent(gap_of(earlier, i)).1)
  if indent is some(spacing) and spacing != "" and lost(was, now, :opening).ends_with(spacing) {
    note(edit paired, place, :opening, spacing, before)
  }

  tail = gaps.cut_tail(after).0.strip_suffix(gaps.cut_tail(gap_of(earlier, i + 1)).0)
  if tail is some(spacing) and spacing != "" and lost(was, now, :ending).starts_with(spacing) {
    note(edit paired, place, :ending, spacing, after)
  }
}

// An older folder doesn't say what margins its sentences had. They're taken to be those of the text
// that they've become, less any spacing that seems to have spilled there.
pub fn likely_margins(earlier: [Piece], text: Str) -> Margins {
  later = prose.split(text)
  var margins = later.margins
  if earlier.first() is some(was) and later.pieces.first() is some(now) {
    (rest, indent) = gaps.cut_indent(later.margins.opening)
    if lost(was.text, now.text, :opening).ends_with(indent) { margins.opening = rest }
  }

  if earlier.last() is some(was) and later.pieces.last() is some(now) {
    (tail, rest) = gaps.cut_tail(later.margins.ending)
    if lost(was.text, now.text, :ending).starts_with(tail) { margins.ending = rest }
  }

  margins
}

fn gap_of(text: Prose, number: Size) -> Str {
  if number == 0 { return text.margins.opening }
  if number == text.pieces.size { text.margins.ending } else { text.pieces[number].space }
}

// All the spacing that `was` had beyond the word that `now` has at this end.
fn lost(was: Str, now: Str, end: End) -> Text {
  (words, kept) = (prose.spaced_words(was), prose.spaced_words(now))
  spaces = words.map(word => word.0)
  if end is :opening {
    first = words.find_where(word => word.1 == kept[0].1) else return ""
    return spaces[..first + 1].join("")
  }

  last = words.find_last_where(word => word.1 == kept[kept.size - 1].1) else return ""
  spaces[last + 1..].join("")
}

// Takes the spacing out of the gap beside the sentence, if it's still there.
pub fn take_back(edit paired: Alignment, place: Place, spill: Spill) {
  claim is_edit(old paired, paired, place.side) and is_respaced(old paired, paired)

  number = gaps.before(paired, place) + if spill.end is :opening { 0 } else { 1 }
  gap = gaps.get(paired, place.side, number)
  if prose.line_breaks(gap) != spill.gap_breaks { return }

  rest = match spill.end {
    :opening => gap.strip_suffix(spill.spacing) else return
    :ending => gap.strip_prefix(spill.spacing) else return
  }

  // A sentence that was added since may have nothing else to set it off.
  if rest.is_empty() and gaps.is_needed(paired, place.side, number) { return }
  gaps.set(edit paired, place.side, number, rest)
}
