// Makes room in a gap for a sentence that's about to be written, and says what space goes before
// it. In the examples, · is a space, → a tab and ¶ a line break, and a deleted sentence is in
// brackets.
import ../alignment { Alignment, Place }
import ../marks { is_edit }
import ../older
import ../prose { starts_line }
import ../undoing { is_respaced }
import ./gaps { Gap }
import ./spaces { cut_tail, is_wider, narrower, widened, with_indent, with_tail, within_paragraph }

// For a paragraph that's added after this place.
pub fn paragraph_after(edit paired: Alignment, place: Place) -> Text {
  claim is_edit(old paired, paired, place.side)

  open(edit paired, place.next(), last_line_break(paired, place.next()))
}

// For a sentence that's added after this place, on the same line if that has one.
pub fn sentence_after(edit paired: Alignment, place: Place, text: Str) -> Text {
  claim is_edit(old paired, paired, place.side)

  if lacks_line(paired, place) { return sentence_at(edit paired, place, text) }
  open(edit paired, place.next(), within_paragraph(text))
}

// For a sentence that's written in place of a deleted one, or on an empty side. The first is set
// off as it was, and the second as its partner is.
pub fn sentence_at(edit paired: Alignment, place: Place, text: Str) -> Text {
  claim is_edit(old paired, paired, place.side) and is_respaced(old paired, paired)

  deleted = paired.sentence(place)
    else return open_like(edit paired, place, as_partner(paired, place, text))

  if older.is_bare_deletion(deleted) {
    return open_like(edit paired, place, older.space_in_place_of(deleted, text))
  }

  gap = gaps.before(paired, place)
  gaps.divide(edit paired, gap, gap.deleted.find(place) else panic("the sentence has surroundings"))
}

// Says whether the place has no line of its own, being an empty side or a bare deletion.
fn lacks_line(paired: Alignment, place: Place) -> Bool {
  sentence = paired.sentence(place) else return not paired.pairings.is_empty()
  older.is_bare_deletion(sentence)
}

// For a sentence that has only a model of the space before it. If it begins a line, the next
// sentence may belong on that line too.
fn open_like(edit paired: Alignment, place: Place, model: Str) -> Text {
  claim is_edit(old paired, paired, place.side) and is_respaced(old paired, paired)

  if not starts_line(model) { return open(edit paired, place, model) }

  space = prose.with_newlines(model, paired.margins(place.side).newline)
  open(edit paired, place, space, link_to_next(paired, place))
}

// Parts the gap for a new sentence, which `space` should set off. If there's a `link`, that takes
// the place of any line break after it.
fn open(edit paired: Alignment, place: Place, space: Str, link: Text? = none) -> Text {
  claim is_edit(old paired, paired, place.side) and is_respaced(old paired, paired)

  gap = gaps.before(paired, place)
  n = gap.deleted.count(other => other.is_before(place))

  // The only sentence of a text has just the margins around it.
  if gap.begins_text_at(n) and gap.ends_text_at(n) {
    return gaps.stand_in(paired, place.side, none)
  }

  (opening, rest) = if gap.begins_text_at(n) {
    above_first(paired, gap)
  } else {
    below_another(gap, n, space)
  }

  ending = match link {
    some(between) => if starts_line(rest) { between } else { rest }
    none => apart_from_deleted(gap, n, space, rest)
  }

  gaps.divide(edit paired, gap.with_room(n, place, opening, ending), n)
}

// The spacing on the two sides of a new first sentence. It takes over the margin, and the old one
// starts a paragraph with the same indent, so `→One.` becomes `→New.¶¶→One.`
fn above_first(paired: Alignment, gap: Gap) -> (Text, Text) {
  margin = gap.parts[0]
  first = if gap.deleted.is_empty() { gap.below } else { none }
  (margin, with_indent(gaps.stand_in(paired, gap.side, first), margin))
}

// The spacing on the two sides of any other new sentence, which goes in part `n`.
fn below_another(gap: Gap, n: Size, space: Str) -> (Text, Text) {
  part = gap.parts[n]

  // A new line below a whole one leaves that its tail, so `Cod→¶Hake` becomes `Cod→¶New¶Hake`.
  is_at_line_end = gap.ends_text_at(n) or starts_line(part)
  if starts_line(space) and is_at_line_end { return (with_tail(space, part), cut_tail(part).1) }

  // Otherwise the old spacing follows it, so `One.··Two.` becomes `One.·New.··Two.`
  (space, part)
}

// A line that's added where the file has a break isn't shared with a deleted sentence, so
// `One.·[Two.]¶¶Six.` becomes `One.¶¶New.¶¶[Two.]¶¶Six.` The ending margin is left as it is.
fn apart_from_deleted(gap: Gap, n: Size, space: Str, ending: Str) -> Text {
  if gap.ends_text_at(n) { return ending }
  widened(ending, if gap.is_margin() { space } else { narrower(space, gap.space) })
}

// An empty side begins a line if the other text begins one anywhere in what's missing up to there.
fn as_partner(paired: Alignment, place: Place, text: Str) -> Text {
  space = partner_space(paired, place, first_missing(paired, place))
  if starts_line(space) { space } else { within_paragraph(text) }
}

// The first of the pairings just before this place that have no sentence on its side.
fn first_missing(paired: Alignment, place: Place) -> Size {
  (paired.pairings[..place.at].find_last_where(pair => not pair.on(place.side).is_empty()) else -1)
    + 1
}

// The widest space that the other text has from this pairing on, up to the first partner of
// `place`.
fn partner_space(paired: Alignment, place: Place, from: Size) -> Text {
  other = place.side.other()
  var space = copy paired.pairings[place.at].on(other)[0].space
  for pair in reverse paired.pairings[from..place.at] {
    for partner in pair.on(other) {
      if is_wider(partner.space, space) { space = partner.space }
    }
  }

  space
}

// The spacing that joins the next sentence to this place, if their partners are on one line.
fn link_to_next(paired: Alignment, place: Place) -> Text? {
  gap = gaps.before(paired, place)
  next = gap.deleted.first_where(other => place.is_before(other)) else try gap.below
  if next.at == place.at or paired.pairings[next.at].on(place.side.other()).is_empty() {
    return none
  }

  if starts_line(partner_space(paired, next, place.at + 1)) { return none }

  sentence = try paired.sentence(next)
  within_paragraph(if sentence.is_deleted() { sentence.agreed else "" } else { sentence.text })
}

// A new paragraph is set off as the one before it is.
fn last_line_break(paired: Alignment, place: Place) -> Text {
  places = paired.places(place.side).filter(other => other.is_before(place))
  deleted = gaps.before(paired, place).deleted.filter(other => other.is_before(place))
  for earlier in reverse places + deleted {
    if paired.sentence(earlier) is some(sentence) and sentence.starts_line() {
      return sentence.space
    }
  }

  paired.margins(place.side).paragraph_break()
}
