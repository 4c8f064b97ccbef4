// The spacing between the sentences that are in a text's file. Start here to learn this folder.
//
// With · for a space and ¶ for a line break, take `Title¶¶One.··Two.·Six.¶`. Each sentence holds
// the space before it, and the margins at the text's two ends are held apart. Deleting `One.` and
// `Two.` leaves `Title¶¶Six.¶`, which has this gap between its two sentences:
//
//     space      ¶¶             what the file has
//     deleted    One., Two.     the deleted sentences that lie in it
//     parts      ¶¶, ··, ·      what the file would have before, between and after those
//
// A gap isn't stored. Each deleted sentence keeps the two parts beside it as its surroundings, so
// `Two.` has ·· and ·. `before` puts a gap together from those, and `set` stores them again.
//
// Putting back `Two.` divides the gap. The parts above it, ¶¶ and ··, merge into ¶¶, and so the
// file becomes `Title¶¶Two.·Six.¶`.
//
// If another program had deleted the two and left `Title¶¶·Six.¶`, the space wouldn't be what the
// parts merge into. `One.` would then keep a closing, which says that a gap with this outline
// (three parts, from ¶¶ to ·) has the space ¶¶·. So that comes back if `Six.` is deleted and put
// back.
//
// placing.stet makes room in a gap for a new sentence, and spills.stet tracks what a rewording
// leaves there. refitting.stet fits a gap to another program's changes. spaces.stet has the work on
// plain runs of spacing that they all share.
import ../alignment { Alignment, Place, but_for_surroundings, has_same_texts }
import ../marks { has_same_reviews, is_edit }
import ../pairing { Side }
import ../prose { Margins, Piece, starts_line, starts_paragraph }
import ../undoing { is_respaced }
import ./spaces { End, merged }

// What a deleted sentence would have on each side if every deleted sentence were back.
pub data Surroundings { before: Text, after: Text, closings: List<Closing> = [] }

// The space that a gap had, where that isn't what its parts merge into. The gap's first deleted
// sentence keeps it, for when the gap is made again.
pub data Closing { outline: Outline, space: Text }

// Enough of a gap's parts to know them by.
pub data Outline { count: Int, first: Text, last: Text }

pub data Gap {
  side: Side,
  // The sentences on either side. Where there's none, the gap is a margin.
  above: Place?,
  below: Place?,
  // What the file has.
  space: Text,
  // The deleted sentences in it. Any that have no surroundings are left out (see older.stet).
  deleted: List<Place>,
  // The spacing before, between and after those.
  parts: List<Text>,
}
  where parts.size == deleted.size + 1
    and deleted.all(place => place.side == side)
    and (below?.side else side) == side

pub fn Gap.is_margin(self) -> Bool { @above is none or @below is none }

// Says whether it's between two lines, or in a margin.
pub fn Gap.is_at_line_edge(self) -> Bool { @is_margin() or starts_line(@space) }

// These say whether part `n` would be a margin even with every deleted sentence back.
pub fn Gap.begins_text_at(self, n: Size) -> Bool { @above is none and n == 0 }

pub fn Gap.ends_text_at(self, n: Size) -> Bool { @below is none and n == @deleted.size }

// A gap is at the ending of the sentence above it, and at the opening of the one below. The next
// few methods see it from the sentence that `end` picks.
pub fn Gap.sentence(self, end: End) -> Place? {
  if end is :opening { @below } else { @above }
}

// The sentence's own part of the gap.
pub fn Gap.part(self, end: End) -> Text { @parts[@part_number(end)] }

pub fn Gap.with_part(self, end: End, part: Str) -> Gap {
  claim result.side == @side

  var parts = copy @parts
  parts[@part_number(end)] = part
  Gap { ..self, parts }
}

pub fn Gap.part_number(self, end: End) -> Size {
  if end is :opening { @deleted.size } else { 0 }
}

// The sentence on the other side of that part, which may be a deleted one.
pub fn Gap.neighbor(self, end: End) -> Place? {
  if end is :opening { @deleted.last() else @above } else { @deleted.first() else @below }
}

// Says whether the sentence would begin or end its line even with every deleted one back.
pub fn Gap.has_own_line_edge(self, end: End) -> Bool {
  @neighbor(end) is none or starts_line(@part(end))
}

// The gap that comes before this place. A deleted sentence is in its own gap.
pub fn before(paired: Alignment, place: Place) -> Gap {
  claim result.side == place.side

  var deleted = List<Place>(), above = previous(paired, place)
  while above is some(here) and is_deleted(paired, here) {
    deleted.push(here)
    above = previous(paired, here)
  }

  deleted.reverse()
  var below = first_from(paired, place)
  while below is some(here) and is_deleted(paired, here) {
    deleted.push(here)
    below = first_from(paired, here.next())
  }

  margins = paired.margins(place.side)
  space = match (above, below) {
    (none, none) => margins.opening + margins.ending
    (none, some(_)) => margins.opening
    (some(_), none) => margins.ending
    (some(_), some(here)) => paired.sentence(here)?.space else panic("it was just found")
  }

  deleted.retain(here => surroundings(paired, here) is not none)
  own = deleted.filter_map(here => surroundings(paired, here))
  parts = own.map(each => each.before) + [own.last()?.after else space]
  Gap { side: place.side, above, below, space, deleted, parts }
}

pub fn after(paired: Alignment, place: Place) -> Gap {
  claim result.side == place.side

  before(paired, place.next())
}

pub fn beside(paired: Alignment, place: Place, end: End) -> Gap {
  claim result.side == place.side

  if end is :opening { before(paired, place) } else { after(paired, place) }
}

// The one gap that these make, once the sentences between them are deleted.
pub fn Gap.joining(gaps: [Gap], between: [Place]) -> Gap {
  require gaps.size == between.size + 1
  claim result.side == gaps[0].side

  var deleted = copy gaps[0].deleted
  for n, place in between {
    deleted.push(place)
    deleted.extend(gaps[n + 1].deleted)
  }

  (above, below) = (gaps[0].above, gaps[between.size].below)
  space = merged(gaps.map(gap => gap.space), above is none, below is none)
  Gap { side: gaps[0].side, above, below, space, deleted, parts: gaps.flat_map(gap => gap.parts) }
}

// The gap with the space that it last had for these parts, or else what they merge into.
pub fn Gap.closed(self, paired: Alignment) -> Gap {
  claim result.side == @side

  if @deleted.first() is some(place)
      and surroundings(paired, place) is some(own)
      and own.closings.first_where(each => each.outline == @outline()) is some(closing) {
    return Gap { ..self, space: closing.space }
  }

  Gap { ..self, space: @merged_parts() }
}

fn Gap.merged_parts(self) -> Text { merged(@parts, @above is none, @below is none) }

fn Gap.outline(self) -> Outline {
  Outline { count: @parts.size, first: @parts[0], last: @parts[@deleted.size] }
}

// The gap once the deleted sentences of one pairing have been dropped, and perhaps the pairing too.
pub fn Gap.without_pairing(self, at: Size, is_gone: Bool) -> Gap {
  first = @deleted.count(place => place.at < at)
  last = @deleted.count(place => place.at <= at)
  part = merged(@parts[first..last + 1], @begins_text_at(first), @ends_text_at(last))
  later =
    @deleted[last..].map(place => Place { ..place, at: place.at - if is_gone { 1 } else { 0 } })
  Gap {
    ..self,
    deleted: @deleted[..first] + later,
    parts: @parts[..first] + [part] + @parts[last + 1..],
  }
}

// The gap with a sentence that's about to be written in part `n`, as if it had been deleted from
// between these two spaces.
pub fn Gap.with_room(self, n: Size, place: Place, opening: Text, ending: Text) -> Gap {
  claim result.side == @side

  Gap {
    ..self,
    deleted: @deleted[..n] + [place] + @deleted[n..],
    parts: @parts[..n] + [opening, ending] + @parts[n + 1..],
  }
}

// Puts the gap's space in the file, and its parts with its deleted sentences.
pub fn set(edit paired: Alignment, gap: Gap) {
  claim is_edit(old paired, paired, gap.side) and has_same_reviews(old paired, paired)
  claim is_respaced(old paired, paired)

  remember(edit paired, gap)
  if gap.below is some(place) {
    space = space_below(edit paired, gap, place)
    sentence = paired.sentence(place) else panic("a gap comes before a sentence")
    if space != sentence.space { paired.respace(place, Piece { space, text: sentence.text }) }
  } else if gap.above is not none {
    // With no sentence left at all, both margins stay as they are.
    paired.set_margins(gap.side, Margins { ..paired.margins(gap.side), ending: gap.space })
  }
}

// Makes two gaps of one, where its deleted sentence `n` is about to come back. That isn't there
// yet, so this returns its space.
pub fn divide(edit paired: Alignment, gap: Gap, n: Size) -> Text {
  claim is_edit(old paired, paired, gap.side) and is_respaced(old paired, paired)

  place = gap.deleted[n]
  upper = Gap { ..gap, below: place, deleted: gap.deleted[..n], parts: gap.parts[..n + 1] }
  lower = Gap { ..gap, above: place, deleted: gap.deleted[n + 1..], parts: gap.parts[n + 1..] }
  closed = upper.closed(paired)
  set(edit paired, lower.closed(paired))
  remember(edit paired, closed)
  space_below(edit paired, closed, none)
}

// Returns the space for the sentence below the gap, which is at `place` if it's there yet. If
// that's the text's first, the gap's own space goes in the margin.
fn space_below(edit paired: Alignment, gap: Gap, place: Place?) -> Text {
  claim paired.pairings == old paired.pairings and is_edit(old paired, paired, gap.side)

  if gap.above is not none { return gap.space }

  paired.set_margins(gap.side, Margins { ..paired.margins(gap.side), opening: gap.space })
  stand_in(paired, gap.side, place)
}

// A text's first sentence has the margin before it, so its own space only stands in for the
// paragraph break that it would have below another. It keeps the one that it has, if it has one.
pub fn stand_in(paired: Alignment, side: Side, first: Place?) -> Text {
  if first is some(place)
      and paired.sentence(place) is some(sentence)
      and starts_paragraph(sentence.space) {
    return sentence.space
  }

  paired.margins(side).paragraph_break()
}

// Gives each deleted sentence in the gap its two parts.
pub fn remember(edit paired: Alignment, gap: Gap) {
  claim is_edit(old paired, paired, gap.side) and has_same_reviews(old paired, paired)
  claim is_respaced(old paired, paired) and has_same_texts(old paired, paired)
  claim but_for_surroundings(paired.pairings) == but_for_surroundings(old paired.pairings)

  for n, place in gap.deleted {
    had = surroundings(paired, place)
    var closings: List<Closing> = had?.closings else []
    if n == 0 and (gap.above is not none or gap.below is not none) {
      closings.retain(each => each.outline != gap.outline())
      if gap.space != gap.merged_parts() {
        closings.push(Closing { outline: gap.outline(), space: gap.space })
      }
    }

    own = Surroundings { before: gap.parts[n], after: gap.parts[n + 1], closings }
    if had != own { paired.set_surroundings(place, own) }
  }
}

fn surroundings(paired: Alignment, place: Place) -> Surroundings? {
  paired.pairings[place.at].on(place.side)[place.index].surroundings
}

fn is_deleted(paired: Alignment, place: Place) -> Bool {
  paired.pairings[place.at].on(place.side)[place.index].is_deleted()
}

// The last sentence before this place, even if it's deleted.
fn previous(paired: Alignment, place: Place) -> Place? {
  for at in reverse 0..min(place.at + 1, paired.pairings.size) {
    size = paired.pairings[at].on(place.side).size
    count = if at == place.at { min(place.index, size) } else { size }
    if count > 0 { return Place { at, side: place.side, index: count - 1 } }
  }

  none
}

// The first sentence at this place or after it, even if it's deleted.
fn first_from(paired: Alignment, place: Place) -> Place? {
  for at in place.at..paired.pairings.size {
    index = if at == place.at { place.index } else { 0 }
    if index < paired.pairings[at].on(place.side).size { return Place { ..place, at, index } }
  }

  none
}
