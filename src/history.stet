// The alignment as it is now, and the earlier and later versions that undo and redo lead to.
// Versions share the pairings that they have in common.
import ./alignment { Alignment, Place }

// `cursor` is where the change that led to this version was made. `number` tells versions apart.
pub data Version { paired: Frozen<Alignment>, cursor: Place, number: Int }

pub type History {
  pub readonly now: Version,
  past: List<Version> = [],
  undone: List<Version> = [],
  last_number: Int = 0,
}

pub fn History.new(take paired: Alignment) -> History {
  History {
    now: Version { paired: Frozen.of(paired), cursor: Place { at: 0, side: :left }, number: 0 },
  }
}

pub fn History.record(edit self, take paired: Alignment, cursor: Place) {
  claim @now.paired.value == paired and @past == old @past + [old @now]

  @last_number += 1
  @past.push(@now)
  @undone.clear()
  @now = Version { paired: Frozen.of(paired), cursor, number: @last_number }
}

// Goes back to the texts, pairings and marks from before the last change, and returns where that
// was made. Returns none if there's nothing to undo.
pub fn History.undo(edit self) -> Place? {
  claim (result is none) == (old @past).is_empty()
  claim if result is none { self == old self } else { @past + [@now] == old @past }

  undone = replace(edit @now, try @past.pop())
  @undone.push(undone)
  undone.cursor
}

pub fn History.redo(edit self) -> Place? {
  @past.push(replace(edit @now, try @undone.pop()))
  @now.cursor
}
