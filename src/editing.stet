// Turns what the reviser types into changes to sentences, and keeps the paragraphs in shape.
import diff
import ./alignment { Alignment, Place }
import ./breaks
import ./gaps
import ./marks { has_same_reviews, is_edit }
import ./pairing { Sentence }
import ./prose { Piece, Prose }
import ./spills
import ./undoing { is_put_back, is_respaced }

pub type Addition = sentence | paragraph

// Puts `typed` in place of a sentence, or on an empty side. It may be several sentences, or none.
pub fn write(edit paired: Alignment, place: Place, typed: Str) {
  claim is_edit(old paired, paired, place.side)

  // New spacing alone neither makes nor clears a mark.
  spec sentences = prose.split(with_endings(old paired, place, typed))
  claim if (old paired).sentence(place) is some(was)
      and not was.is_deleted()
      and not sentences.pieces.is_empty()
      and prose.has_same_words(sentences.body(), was.text) {
    has_same_reviews(old paired, paired)
  }

  draft = prose.split(with_endings(paired, place, typed))
  if draft.pieces.is_empty() { return delete(edit paired, place) }

  if paired.sentence(place) is some(sentence) and not sentence.is_deleted() {
    return revise(edit paired, place, typed, draft)
  }

  gap = gaps.before(paired, place)
  gaps.keeping_lines(
    edit paired,
    place.side,
    gap,
    gap,
    (edit changed) => reword(edit changed, place, draft.pieces),
  )
}

fn revise(edit paired: Alignment, place: Place, typed: Str, draft: Prose) {
  claim is_edit(old paired, paired, place.side)
  claim if (old paired).sentence(place) is some(was)
      and prose.has_same_words(draft.body(), was.text) {
    has_same_reviews(old paired, paired)
  }

  // Spacing at either end may be the old sentence's, such as the tab before an emptied column.
  (side, gap) = (place.side, gaps.before(paired, place))
  before = gaps.get(paired, side, gap) + draft.margins.opening
  after = draft.margins.ending + gaps.get(paired, side, gap + 1)
  gaps.set(edit paired, side, gap, before)
  gaps.set(edit paired, side, gap + 1, after)

  was = paired.sentence(place) else panic("there's a sentence to revise")
  if prose.has_same_words(draft.body(), was.text) {
    // It stays one sentence, even if its new spacing would divide it.
    paired.respace(place, Piece { space: was.space, text: draft.body() })
  } else {
    pieces = breaks.undivided(was.text, typed, draft)
    last = Place { ..place, index: place.index + pieces.size - 1 }
    reword(edit paired, place, pieces)
    spills.note(edit paired, place, :opening, draft.margins.opening, before)
    spills.note(edit paired, last, :ending, draft.margins.ending, after)
  }
}

fn reword(edit paired: Alignment, place: Place, take pieces: List<Piece>) {
  claim is_edit(old paired, paired, place.side)

  was = paired.sentence(place)
  pieces[0].space = match was {
    some(sentence) if not sentence.is_deleted() => sentence.space
    else => make_room(edit paired, place, pieces[0].text)
  }

  // The piece that's most like the old sentence takes its place, and the others are new.
  heir = if was is some(sentence) { most_alike(sentence.text, pieces) } else { none }
  for offset, piece in pieces {
    here = Place { ..place, index: place.index + offset }
    if heir == offset { paired.rewrite(here, piece) } else { paired.add_sentence(here, piece) }
  }
}

// Adds `typed` after the sentence at `place`, and returns where it starts.
pub fn add(edit paired: Alignment, place: Place, kind: Addition, typed: Str) -> Place {
  claim is_edit(old paired, paired, place.side)

  var pieces = prose.split(with_newlines(paired, place, typed)).pieces
  if pieces.is_empty() { return place }

  after = Place { ..place, index: place.index + 1 }
  pieces[0].space = match kind {
    :sentence => space_within_paragraph(pieces[0].text)
    :paragraph => paragraph_break(paired, after)
  }

  gap = gaps.before(paired, after)
  var start = after
  gaps.keeping_lines(
    edit paired,
    place.side,
    gap,
    gap,
    (edit changed) => start = insert(edit changed, after, pieces),
  )
  start
}

// Puts new sentences before this place, which may be past the end of its side, and returns where
// they start. They get pairings of their own, unless that would cut a pairing in two.
pub fn insert(edit paired: Alignment, place: Place, pieces: [Piece]) -> Place {
  claim is_edit(old paired, paired, place.side)

  if place.index > 0 and paired.sentence(place) is not none {
    for piece in reverse pieces { paired.add_sentence(place, piece) }

    return place
  }

  at = if place.index == 0 or paired.pairings.is_empty() { place.at } else { place.at + 1 }
  for offset, piece in pieces { paired.add_pairing(at + offset, place.side, piece) }

  Place { at, side: place.side }
}

// If the sentence began a paragraph, the one after it now does.
pub fn delete(edit paired: Alignment, place: Place) {
  claim is_edit(old paired, paired, place.side)

  sentence = paired.sentence(place) else return
  if sentence.is_deleted() { return }

  gap = gaps.before(paired, place)
  gaps.keeping_lines(edit paired, place.side, gap, gap + 1, (edit changed) => {
    changed.rewrite(place, Piece { space: sentence.space, text: "" })
    (next_place, next) = following(changed, place) else return
    if prose.line_breaks(sentence.space) > prose.line_breaks(next.space) {
      changed.rewrite(next_place, Piece { space: sentence.space, text: next.text })
    }
  })
}

// Undoes the change to one sentence, if it has an earlier wording.
pub fn put_back(edit paired: Alignment, place: Place) {
  claim if (old paired).sentence(place) is some(was) and was.earlier_wording() is not none {
    is_put_back(old paired, paired, place, was)
  } else {
    paired == old paired
  }

  sentence = paired.sentence(place) else return
  wording = sentence.earlier_wording() else return
  if sentence.is_deleted() {
    gap = gaps.before(paired, place)
    gaps.keeping_lines(edit paired, place.side, gap, gap, (edit changed) => {
      space = make_room(edit changed, place, wording)
      changed.put_back(place, space)
    })
  } else {
    paired.put_back(place, sentence.space)
  }

  for spill in reverse sentence.spills {
    invariant is_put_back(old paired, paired, place, sentence)

    spills.take_back(edit paired, place, spill)
  }
}

fn with_endings(paired: Alignment, place: Place, typed: Str) -> Text {
  was = paired.sentence(place)?.text else ""
  breaks.with_endings(was, typed, paired.margins(place.side).newline)
}

fn with_newlines(paired: Alignment, place: Place, text: Str) -> Text {
  text.replace("\r\n", "\n").replace("\n", paired.margins(place.side).newline)
}

fn most_alike(was: Str, pieces: [Piece]) -> Size? {
  diff.pair_lines([Text(was)], pieces.map(piece => piece.text), text => text).first()?.1
}

// Returns the space before a sentence that fills a gap. It starts a paragraph if the deleted
// sentence did, or else if its partner does. The next sentence then joins that paragraph, if its
// own partner doesn't start one.
fn make_room(edit paired: Alignment, place: Place, text: Str) -> Text {
  claim is_edit(old paired, paired, place.side) and is_respaced(old paired, paired)

  other = place.side.other()
  model = paired.sentence(place)
    else paired.sentence(Place { ..place, side: other })
    else panic("a pairing has a sentence")
  if not model.starts_line() {
    // A deleted sentence's own spacing comes back, unless it was the ordinary kind.
    own = paired.sentence(place)?.space else ""
    return if own is "" | " " { space_within_paragraph(text) } else { own }
  }

  if following(paired, place) is some((next_place, next))
      and paired.sentence(Place { at: next_place.at, side: other }) is some(next_partner)
      and next.starts_line()
      and not next_partner.starts_line() {
    paired.respace(next_place, Piece { space: space_within_paragraph(next.text), text: next.text })
  }

  with_newlines(paired, place, model.space)
}

fn space_within_paragraph(sentence: Str) -> Text {
  if sentence.chars.any(prose.is_wide_stop) { "" } else { " " }
}

// A new paragraph is set off as the one before it is.
fn paragraph_break(paired: Alignment, place: Place) -> Text {
  for earlier in reverse paired.places(place.side).filter(other => other.is_before(place)) {
    if paired.sentence(earlier) is some(sentence) and sentence.starts_line() {
      return sentence.space
    }
  }

  with_newlines(paired, place, "\n\n")
}

fn following(paired: Alignment, place: Place) -> (Place, Sentence)? {
  next = try paired.places(place.side).first_where(other => place.is_before(other))
  (next, try paired.sentence(next))
}
