// Where the cursor goes next.
import ./alignment { Alignment, Place, reading }
import ./pairing { Side }

// Returns the nearest place that exists, since a change may have taken this one away.
pub fn settled(paired: Alignment, place: Place) -> Place {
  if paired.pairings.is_empty() { return Place { at: 0, side: place.side } }

  at = min(place.at, paired.pairings.size - 1)
  Place { at, side: place.side, index: min(place.index, last_index(paired, Place { ..place, at })) }
}

pub fn below(paired: Alignment, place: Place) -> Place {
  if place.index < last_index(paired, place) { return Place { ..place, index: place.index + 1 } }
  if place.at + 1 < paired.pairings.size {
    Place { at: place.at + 1, side: place.side }
  } else {
    place
  }
}

pub fn above(paired: Alignment, place: Place) -> Place {
  if place.index > 0 { return Place { ..place, index: place.index - 1 } }
  if place.at == 0 { return place }

  previous = Place { at: place.at - 1, side: place.side }
  Place { ..previous, index: last_index(paired, previous) }
}

// How many sentences of its text come before this place, counting deleted ones.
pub fn sentence_number(paired: Alignment, place: Place) -> Size {
  claim place.at <= paired.pairings.size
    and result == reading(paired.pairings[..place.at], place.side).size + place.index

  paired.pairings[..place.at].sum(pair => pair.on(place.side).size) + place.index
}

// The reverse of `sentence_number`. If there's no such sentence, the place is past the end.
pub fn place_of(paired: Alignment, side: Side, number: Size) -> Place {
  var index = number
  for at, pair in paired.pairings {
    if index < pair.on(side).size { return Place { at, side, index } }
    index -= pair.on(side).size
  }

  Place { at: paired.pairings.size, side }
}

fn last_index(paired: Alignment, place: Place) -> Size {
  pair = paired.pairings.get(place.at) else return 0
  max(pair.on(place.side).size - 1, 0)
}
