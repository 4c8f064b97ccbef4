// Pairs sentences by hand, where the aligner has got it wrong.
import ./acceptances { accepts_nothing }
import ./alignment { Alignment, Place, Span, reading, regroups }
import ./navigation { sentence_number }
import ./pairing { Side }

// Where a sentence comes in its text, counting from 0.
spec fn position(paired: Alignment, place: Place) -> Int {
  reading(paired.pairings[..min(place.at, paired.pairings.size)], place.side).size + place.index
}

// The positions from `start` up to `end` run from this side's first pick to its last. There are
// none if it has no picks.
spec fn are_picked(paired: Alignment, picks: [Place], side: Side, start: Int, end: Int) -> Bool {
  positions = picks.filter(pick => pick.side == side).map(pick => position(paired, pick))
  if positions.is_empty() { return start == end }
  positions.has(start) and positions.has(end - 1) and positions.all(each => start <= each < end)
}

// Pins the picked sentences together, along with any that lie between two picks of one text. If
// they're all in one text, the other side is empty.
pub fn pin(edit paired: Alignment, picks: [Place]) {
  claim regroups(old paired.pairings, paired.pairings)
  claim accepts_nothing(old paired.pairings, paired.pairings)
  claim if succeeds and not picks.is_empty() {
    any at, pair in paired.pairings {
      left = reading(paired.pairings[..at], :left).size
      right = reading(paired.pairings[..at], :right).size
      pair.is_pinned
        and are_picked(old paired, picks, :left, left, left + pair.left.size)
        and are_picked(old paired, picks, :right, right, right + pair.right.size)
    }
  }

  // It's only refused if there's a pin among the picks or between them, and then changes nothing.
  claim fails == any at, pair in old paired.pairings {
    pair.is_pinned and picks.any(pick => pick.at <= at) and picks.any(pick => pick.at >= at)
  }

  claim if fails { paired == old paired }

  first = picks.min_by(pick => (pick.at, pick.index)) else return
  last = picks.max_by(pick => pick.at) else return
  spec before = paired
  stretch = Span { start: first.at, end: last.at + 1 }
  (left, right) =
    (picked_span(paired, picks, :left, first), picked_span(paired, picks, :right, first))
  paired.pin_together(stretch, left, right)

  // The new pin is the first one from the stretch's start.
  spec middle =
    paired.pairings[first.at..paired.pairings.size - (before.pairings.size - stretch.end)]
  spec offset = middle.find_where(pair => pair.is_pinned) else 0
  prove offset < middle.size and middle[offset].is_pinned
  spec at = first.at + offset
  prove paired.pairings[at] == middle[offset]
  prove paired.pairings[..at] == before.pairings[..first.at] + middle[..offset]
  prove reading(paired.pairings[..at], :left).size
    == reading(before.pairings[..first.at], :left).size + left.start
  prove reading(paired.pairings[..at], :right).size
    == reading(before.pairings[..first.at], :right).size + right.start
}

fn picked_span(paired: Alignment, picks: [Place], side: Side, first: Place) -> Span {
  spec start = position(paired, Place { at: first.at, side })
  claim are_picked(paired, picks, side, start + result.start, start + result.end)

  origin = sentence_number(paired, Place { at: first.at, side })
  numbers =
    picks.filter(pick => pick.side == side).map(pick => sentence_number(paired, pick) - origin)
  if numbers.min() is some(lowest) and numbers.max() is some(highest) {
    return Span { start: lowest, end: highest + 1 }
  }

  // Sentences that come before the picks in their pairing keep their partners.
  gap = if first.index > 0 { paired.pairings[first.at].on(side).size } else { 0 }
  Span { start: gap, end: gap }
}
