// Where the cursor goes next.
import ./alignment { Alignment, Place }

// Returns the nearest place that exists, since a change may have taken this one away.
pub fn settled(paired: Alignment, place: Place) -> Place {
  if paired.pairings.is_empty() { return Place { at: 0, side: place.side } }

  at = min(place.at, paired.pairings.size - 1)
  Place { at, side: place.side, index: min(place.index, last_index(paired, Place { ..place, at })) }
}

pub fn below(paired: Alignment, place: Place) -> Place {
  if place.index < last_index(paired, place) { return Place { ..place, index: place.index + 1 } }
  if place.at + 1 < paired.pairings.size {
    Place { at: place.at + 1, side: place.side }
  } else {
    place
  }
}

pub fn above(paired: Alignment, place: Place) -> Place {
  if place.index > 0 { return Place { ..place, index: place.index - 1 } }
  if place.at == 0 { return place }

  previous = Place { at: place.at - 1, side: place.side }
  Place { ..previous, index: last_index(paired, previous) }
}

fn last_index(paired: Alignment, place: Place) -> Size {
  pair = paired.pairings.get(place.at) else return 0
  max(pair.on(place.side).size - 1, 0)
}
