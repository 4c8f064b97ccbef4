// Turns what the reviser types into changes to sentences. The modules in spacing/ keep the
// paragraphs in shape.
import diff
import ./acceptances { accepts_nothing }
import ./alignment { Alignment, Place, confirms, has_same_texts }
import ./breaks
import ./marks { has_same_reviews, is_edit }
import ./pairing { Side }
import ./prose { Piece, Prose }
import ./spacing/gaps { Gap }
import ./spacing/placing
import ./spacing/spills
import ./undoing { is_put_back, is_respaced }

pub type Addition = sentence | paragraph

// Puts `typed` in place of a sentence, or on an empty side. It may be several sentences, or none.
pub fn write(edit paired: Alignment, place: Place, typed: Str) {
  claim is_edit(old paired, paired, place.side)

  // New spacing alone neither makes nor clears a mark.
  spec sentences = prose.split(with_endings(old paired, place, typed))
  claim if (old paired).sentence(place) is some(was)
      and not was.is_deleted()
      and not sentences.pieces.is_empty()
      and prose.has_same_words(sentences.body(), was.text) {
    has_same_reviews(old paired, paired)
  }

  draft = prose.split(with_endings(paired, place, typed))
  if draft.pieces.is_empty() { return delete(edit paired, place) }

  if paired.sentence(place) is some(sentence) and not sentence.is_deleted() {
    return revise(edit paired, place, typed, draft)
  }

  space = placing.sentence_at(edit paired, place, draft.pieces[0].text)
  reword(edit paired, place, space, draft.pieces)
}

fn revise(edit paired: Alignment, place: Place, typed: Str, draft: Prose) {
  claim is_edit(old paired, paired, place.side)
  claim if (old paired).sentence(place) is some(was)
      and prose.has_same_words(draft.body(), was.text) {
    has_same_reviews(old paired, paired)
  }

  // Spacing at either end may be the old sentence's, such as the tab before an emptied column.
  (opening, ending) = (draft.margins.opening, draft.margins.ending)
  was = paired.sentence(place) else panic("there's a sentence to revise")
  if prose.has_same_words(draft.body(), was.text) {
    // It stays one sentence, even if its new spacing would divide it.
    paired.respace(place, Piece { space: was.space, text: draft.body() })
    spills.put(edit paired, place, :opening, opening)
    spills.put(edit paired, place, :ending, ending)
  } else {
    pieces = breaks.undivided(was.text, typed, draft)
    last = Place { ..place, index: place.index + pieces.size - 1 }
    reword(edit paired, place, was.space, pieces)
    spills.add(edit paired, place, :opening, opening)
    spills.add(edit paired, last, :ending, ending)
  }
}

fn reword(edit paired: Alignment, place: Place, space: Str, take pieces: List<Piece>) {
  claim is_edit(old paired, paired, place.side)

  was = paired.sentence(place)
  pieces[0].space = space

  // The piece that's most like the old sentence takes its place, and the others are new.
  heir = if was is some(sentence) { most_alike(sentence.text, pieces) } else { none }
  for offset, piece in pieces {
    here = Place { ..place, index: place.index + offset }
    if heir == offset { paired.rewrite(here, piece) } else { paired.add_sentence(here, piece) }
  }
}

// Adds `typed` after the sentence at `place`, and returns where it starts.
pub fn add(edit paired: Alignment, place: Place, kind: Addition, typed: Str) -> Place {
  claim is_edit(old paired, paired, place.side)

  newline = paired.margins(place.side).newline
  var pieces = prose.split(prose.with_newlines(typed, newline)).pieces
  if pieces.is_empty() { return place }

  pieces[0].space = match kind {
    :paragraph => placing.paragraph_after(edit paired, place)
    :sentence => placing.sentence_after(edit paired, place, pieces[0].text)
  }

  insert(edit paired, place.next(), pieces)
}

// Puts new sentences before this place, which may be past the end of its side, and returns where
// they start. They get pairings of their own, unless that would cut a pairing in two.
pub fn insert(edit paired: Alignment, place: Place, pieces: [Piece]) -> Place {
  claim is_edit(old paired, paired, place.side)

  if place.index > 0 and paired.sentence(place) is not none {
    for piece in reverse pieces { paired.add_sentence(place, piece) }

    return place
  }

  at = if place.index == 0 or paired.pairings.is_empty() { place.at } else { place.at + 1 }
  for offset, piece in pieces { paired.add_pairing(at + offset, place.side, piece) }

  Place { at, side: place.side }
}

// If the sentence began a paragraph, the one after it now does.
pub fn delete(edit paired: Alignment, place: Place) {
  claim is_edit(old paired, paired, place.side)

  sentence = paired.sentence(place) else return
  if sentence.is_deleted() { return }

  gap = Gap.joining([gaps.before(paired, place), gaps.after(paired, place)], [place])
  paired.rewrite(place, Piece { space: sentence.space, text: "" })
  gaps.set(edit paired, gap)
}

// Confirming drops a pairing's deleted sentences, whose spacing passes to those deleted beside
// them.
pub fn confirm(edit paired: Alignment, at: Size) {
  require at < paired.pairings.size
  claim confirms(old paired.pairings, paired.pairings, at) and has_same_texts(old paired, paired)
  claim accepts_nothing(old paired.pairings, paired.pairings)

  around = Side.all.flat_map(side => {
    [gaps.before(paired, Place { at, side }), gaps.before(paired, Place { at: at + 1, side })]
  })

  count = paired.pairings.size
  paired.confirm(at)
  for gap in around {
    gaps.remember(edit paired, gap.without_pairing(at, is_gone: paired.pairings.size < count))
  }
}

// Undoes the change to one sentence, if it has an earlier wording.
pub fn put_back(edit paired: Alignment, place: Place) {
  claim if (old paired).sentence(place) is some(was) and was.earlier_wording() is not none {
    is_put_back(old paired, paired, place, was)
  } else {
    paired == old paired
  }

  sentence = paired.sentence(place) else return
  wording = sentence.earlier_wording() else return
  var space = copy sentence.space
  if sentence.is_deleted() { space = placing.sentence_at(edit paired, place, wording) }
  paired.put_back(place, space)

  for spill in reverse sentence.spills {
    invariant is_put_back(old paired, paired, place, sentence)

    spills.take_back(edit paired, place, spill)
  }
}

fn with_endings(paired: Alignment, place: Place, typed: Str) -> Text {
  was = paired.sentence(place)?.text else ""
  breaks.with_endings(was, typed, paired.margins(place.side).newline)
}

fn most_alike(was: Str, pieces: [Piece]) -> Size? {
  diff.pair_lines([Text(was)], pieces.map(piece => piece.text), text => text).first()?.1
}
