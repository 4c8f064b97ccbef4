// The spacing between the sentences that are in a text's file. A deleted sentence lies in one of
// those gaps, and remembers the spacing that it had on each side, so that the gap can be taken
// apart again.
import ../alignment { Alignment, Place, but_for_surroundings, has_same_texts }
import ../marks { has_same_reviews, is_edit }
import ../pairing { Side }
import ../prose { Margins, Piece, starts_line, starts_paragraph }
import ./spaces { with_indent, with_tail }
import ../undoing { is_respaced }

// What a deleted sentence would have on each side if every deleted sentence were back.
pub data Surroundings { before: Text, after: Text, closings: List<Closing> = [] }

// A gap's space isn't always what its parts merge into, as when another program deleted a line and
// left a blank one. Its first deleted sentence then keeps that, for when the gap is made again.
pub data Closing { outline: Outline, space: Text }

// Enough of a gap's parts to know them by.
pub data Outline { count: Int, first: Text, last: Text }

pub data Gap {
  side: Side,
  // The sentences on either side. Where there's none, the gap is a margin.
  above: Place?,
  below: Place?,
  // What the file has.
  space: Text,
  // The deleted sentences in it. An older folder's have no surroundings, and are left out.
  deleted: List<Place>,
  // The spacing before, between and after those.
  parts: List<Text>,
}
  where parts.size == deleted.size + 1
    and deleted.all(place => place.side == side)
    and (below?.side else side) == side

// The gap that comes before this place. A deleted sentence is in its own gap.
pub fn before(paired: Alignment, place: Place) -> Gap {
  claim result.side == place.side

  var deleted = List<Place>(), above = previous(paired, place)
  while above is some(here) and is_deleted(paired, here) {
    deleted.push(here)
    above = previous(paired, here)
  }

  deleted.reverse()
  var below = first_from(paired, place)
  while below is some(here) and is_deleted(paired, here) {
    deleted.push(here)
    below = first_from(paired, here.next())
  }

  margins = paired.margins(place.side)
  space = match (above, below) {
    (none, none) => margins.opening + margins.ending
    (none, some(_)) => margins.opening
    (some(_), none) => margins.ending
    (some(_), some(here)) => paired.sentence(here)?.space else panic("it was just found")
  }

  deleted.retain(here => surroundings(paired, here) is not none)
  own = deleted.filter_map(here => surroundings(paired, here))
  parts = own.map(each => each.before) + [own.last()?.after else space]
  Gap { side: place.side, above, below, space, deleted, parts }
}

pub fn after(paired: Alignment, place: Place) -> Gap {
  claim result.side == place.side

  before(paired, place.next())
}

// The one gap that these make, once the sentences between them are deleted.
pub fn Gap.joining(gaps: [Gap], between: [Place]) -> Gap {
  require gaps.size == between.size + 1
  claim result.side == gaps[0].side

  var deleted = copy gaps[0].deleted
  for n, place in between {
    deleted.push(place)
    deleted.extend(gaps[n + 1].deleted)
  }

  (above, below) = (gaps[0].above, gaps[between.size].below)
  space = merged(gaps.map(gap => gap.space), above is none, below is none)
  Gap { side: gaps[0].side, above, below, space, deleted, parts: gaps.flat_map(gap => gap.parts) }
}

// The gap with the space that it last had for these parts, or else what they merge into.
pub fn Gap.closed(self, paired: Alignment) -> Gap {
  claim result.side == @side

  if @deleted.first() is some(place)
      and surroundings(paired, place) is some(own)
      and own.closings.first_where(each => each.outline == @outline()) is some(closing) {
    return Gap { ..self, space: closing.space }
  }

  Gap { ..self, space: @merged_parts() }
}

fn Gap.merged_parts(self) -> Text { merged(@parts, @above is none, @below is none) }

fn Gap.outline(self) -> Outline {
  Outline { count: @parts.size, first: @parts[0], last: @parts[@deleted.size] }
}

// Says whether it's between two lines, or in a margin.
pub fn Gap.is_at_line_edge(self) -> Bool { @above is none or @below is none or starts_line(@space) }

// The gap once the deleted sentences of one pairing have been dropped, and perhaps the pairing too.
pub fn Gap.without_pairing(self, at: Size, is_gone: Bool) -> Gap {
  first = @deleted.count(place => place.at < at)
  last = @deleted.count(place => place.at <= at)
  part = merged(
    @parts[first..last + 1],
    @above is none and first == 0,
    @below is none and last == @deleted.size,
  )
  later =
    @deleted[last..].map(place => Place { ..place, at: place.at - if is_gone { 1 } else { 0 } })
  Gap {
    ..self,
    deleted: @deleted[..first] + later,
    parts: @parts[..first] + [part] + @parts[last + 1..],
  }
}

pub fn set(edit paired: Alignment, gap: Gap) {
  claim is_edit(old paired, paired, gap.side) and has_same_reviews(old paired, paired)
  claim is_respaced(old paired, paired)

  remember(edit paired, gap)
  margins = paired.margins(gap.side)
  place = gap.below else {
    // With no sentence left, both margins stay as they are.
    if gap.above is not none {
      paired.set_margins(gap.side, Margins { ..margins, ending: gap.space })
    }

    return
  }

  space = space_after(edit paired, gap)
  sentence = paired.sentence(place) else panic("a gap comes before a sentence")
  if gap.above is none and starts_paragraph(sentence.space) { return }
  paired.respace(place, Piece { space, text: sentence.text })
}

// Parts the gap where a deleted sentence is about to come back, and returns the space before that.
pub fn reopen(edit paired: Alignment, place: Place) -> Text {
  claim is_edit(old paired, paired, place.side) and is_respaced(old paired, paired)

  gap = before(paired, place)
  n = gap.deleted.find(place) else panic("the sentence has surroundings")
  divide(
    edit paired,
    Gap { ..gap, below: place, deleted: gap.deleted[..n], parts: gap.parts[..n + 1] },
    Gap { ..gap, above: place, deleted: gap.deleted[n + 1..], parts: gap.parts[n + 1..] },
  )
}

// Parts the gap where a sentence is about to be added, and returns the space before that. It's set
// off by `space`, unless a deleted sentence leaves it a line to begin. If there's a `link`, that
// takes the place of any line break after it.
pub fn open(edit paired: Alignment, place: Place, space: Str, link: Text? = none) -> Text {
  claim is_edit(old paired, paired, place.side) and is_respaced(old paired, paired)

  gap = before(paired, place)
  n = gap.deleted.count(other => other.is_before(place))
  own = gap.parts[n]
  (is_first, is_last) = (gap.above is none and n == 0, gap.below is none and n == gap.deleted.size)
  if is_first and is_last { return paragraph_break(paired, place.side) }

  var opening = Text(space), ending = copy own
  if is_first {
    (opening, ending) = (own, with_indent(first_break(paired, gap), own))
  } else if starts_line(space) and (is_last or starts_line(own)) {
    // A new line doesn't end as the one above it does.
    (opening, ending) = (with_tail(space, own), spaces.cut_tail(own).1)
  }

  if link is some(between) {
    if starts_line(ending) { ending = between }
  } else if not is_last {
    // A line that's added where the file has a break isn't shared with a deleted sentence.
    is_margin = gap.above is none or gap.below is none
    ending =
      spaces.widened(ending, if is_margin { space } else { spaces.narrower(space, gap.space) })
  }

  divide(
    edit paired,
    Gap { ..gap, below: place, deleted: gap.deleted[..n], parts: gap.parts[..n] + [opening] },
    Gap { ..gap, above: place, deleted: gap.deleted[n..], parts: [ending] + gap.parts[n + 1..] },
  )
}

// A text's first sentence keeps a paragraph break as its space, in case one is put before it.
fn first_break(paired: Alignment, gap: Gap) -> Text {
  if gap.deleted.is_empty()
      and gap.below is some(place)
      and paired.sentence(place) is some(first)
      and starts_paragraph(first.space) {
    return first.space
  }

  paragraph_break(paired, gap.side)
}

pub fn paragraph_break(paired: Alignment, side: Side) -> Text {
  paired.margins(side).newline.repeat(2)
}

// The sentence between the two gaps isn't there yet, so this returns its space.
fn divide(edit paired: Alignment, upper: Gap, lower: Gap) -> Text {
  proved require upper.side == lower.side
  claim is_edit(old paired, paired, upper.side) and is_respaced(old paired, paired)

  closed = upper.closed(paired)
  set(edit paired, lower.closed(paired))
  remember(edit paired, closed)
  space_after(edit paired, closed)
}

// The `space` of the sentence below the gap. The first one has a paragraph break, whatever the
// margin is.
fn space_after(edit paired: Alignment, gap: Gap) -> Text {
  claim paired.pairings == old paired.pairings and is_edit(old paired, paired, gap.side)

  if gap.above is not none { return gap.space }

  paired.set_margins(gap.side, Margins { ..paired.margins(gap.side), opening: gap.space })
  paragraph_break(paired, gap.side)
}

// Gives each deleted sentence in the gap its two parts.
pub fn remember(edit paired: Alignment, gap: Gap) {
  claim is_edit(old paired, paired, gap.side) and has_same_reviews(old paired, paired)
  claim is_respaced(old paired, paired) and has_same_texts(old paired, paired)
  claim but_for_surroundings(paired.pairings) == but_for_surroundings(old paired.pairings)

  for n, place in gap.deleted {
    had = surroundings(paired, place)
    var closings: List<Closing> = had?.closings else []
    if n == 0 and (gap.above is not none or gap.below is not none) {
      closings.retain(each => each.outline != gap.outline())
      if gap.space != gap.merged_parts() {
        closings.push(Closing { outline: gap.outline(), space: gap.space })
      }
    }

    own = Surroundings { before: gap.parts[n], after: gap.parts[n + 1], closings }
    if had != own { paired.set_surroundings(place, own) }
  }
}

// A margin stays, but for the spacing of the line that now stands beside it.
fn merged(parts: [Text], is_opening: Bool, is_ending: Bool) -> Text {
  var space = copy parts[0]
  for n in 1..parts.size {
    part = parts[n]
    space = if is_opening {
      if starts_line(part) { with_indent(space, part) } else { space }
    } else if is_ending and n == parts.size - 1 {
      if starts_line(space) { with_tail(part, space) } else { part }
    } else {
      spaces.merged(space, part)
    }
  }

  space
}

fn surroundings(paired: Alignment, place: Place) -> Surroundings? {
  paired.pairings[place.at].on(place.side)[place.index].surroundings
}

fn is_deleted(paired: Alignment, place: Place) -> Bool {
  paired.pairings[place.at].on(place.side)[place.index].is_deleted()
}

// The last sentence before this place, even if it's deleted.
fn previous(paired: Alignment, place: Place) -> Place? {
  for at in reverse 0..min(place.at + 1, paired.pairings.size) {
    size = paired.pairings[at].on(place.side).size
    count = if at == place.at { min(place.index, size) } else { size }
    if count > 0 { return Place { at, side: place.side, index: count - 1 } }
  }

  none
}

// The first sentence at this place or after it, even if it's deleted.
fn first_from(paired: Alignment, place: Place) -> Place? {
  for at in place.at..paired.pairings.size {
    index = if at == place.at { place.index } else { 0 }
    if index < paired.pairings[at].on(place.side).size { return Place { ..place, at, index } }
  }

  none
}
