// Pairs sentences by hand, where the aligner has got it wrong.
import ./alignment { Alignment, Place, Span }
import ./navigation { sentence_number }
import ./pairing { Side }

// Pins the picked sentences together, along with any that lie between two picks of one text. If
// they're all in one text, the other side is empty.
pub fn pin(edit paired: Alignment, picks: [Place]) {
  first = picks.min_by(pick => (pick.at, pick.index)) else return
  last = picks.max_by(pick => pick.at) else return
  paired.pin_together(
    Span { start: first.at, end: last.at + 1 },
    picked_span(paired, picks, :left, first),
    picked_span(paired, picks, :right, first),
  )
}

fn picked_span(paired: Alignment, picks: [Place], side: Side, first: Place) -> Span {
  origin = sentence_number(paired, Place { at: first.at, side })
  numbers =
    picks.filter(pick => pick.side == side).map(pick => sentence_number(paired, pick) - origin)
  if numbers.min() is some(start) and numbers.max() is some(end) {
    return Span { start, end: end + 1 }
  }

  // Sentences that come before the picks in their pairing keep their partners.
  gap = if first.index > 0 { paired.pairings[first.at].on(side).size } else { 0 }
  Span { start: gap, end: gap }
}
