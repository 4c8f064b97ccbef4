// The alignment as it is now, and the earlier and later versions that undo and redo lead to.
// Versions share the pairings that they have in common.
import ./alignment { Alignment, Place }

// `cursor` is where the change that led to this version was made. `number` tells versions apart.
pub data Version { paired: Frozen<Alignment>, cursor: Place, number: Int }

pub type History {
  pub readonly now: Version,
  // What undo and redo lead to, with the nearest version last.
  pub readonly past: List<Version> = [],
  pub readonly undone: List<Version> = [],
  last_number: Int = 0,
}
  // The next number hasn't been used.
  claim @now.number <= @last_number
  claim every version in @past { version.number <= @last_number }
  claim every version in @undone { version.number <= @last_number }

  // Nor is it ever used again, so a new version can't be taken for one that was saved.
  claim every method { @last_number >= old @last_number }

pub fn History.new(take paired: Alignment) -> History {
  claim result.now.paired.value == paired and result.past.is_empty() and result.undone.is_empty()

  History {
    now: Version { paired: Frozen.of(paired), cursor: Place { at: 0, side: :left }, number: 0 },
  }
}

pub fn History.record(edit self, take paired: Alignment, cursor: Place) {
  claim @now.paired.value == paired and @past == old @past + [old @now]
  claim @now.number > old @last_number

  // Redo can't go to a version that lacks this change and its marks.
  claim @undone.is_empty()

  @last_number += 1
  @past.push(@now)
  @undone.clear()
  @now = Version { paired: Frozen.of(paired), cursor, number: @last_number }
}

// Goes back to the texts, pairings and marks from before the last change, and returns where that
// was made. Returns none if there's nothing to undo.
pub fn History.undo(edit self) -> Place? {
  claim (result is none) == (old @past).is_empty()
  claim if result is none { self == old self } else { @past + [@now] == old @past }
  claim if result is not none { @undone == old @undone + [old @now] }

  undone = replace(edit @now, try @past.pop())
  @undone.push(undone)
  undone.cursor
}

// Goes forward to the version that the last undo left. Returns none if there's nothing to redo.
pub fn History.redo(edit self) -> Place? {
  claim (result is none) == (old @undone).is_empty()
  claim if result is none { self == old self } else { @undone + [@now] == old @undone }
  claim if result is not none { @past == old @past + [old @now] }

  @past.push(replace(edit @now, try @undone.pop()))
  @now.cursor
}
