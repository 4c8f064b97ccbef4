// The state of the interface, and what the reviser can do to it. There are no ports here.
import ./acceptances { accepts_nothing }
import ./alignment { Alignment, Place, has_same_texts }
import ./breaks
import ./editing
import ./history { History }
import ./marks { is_edit, keeps_marks }
import ./navigation
import ./outstanding
import ./pairing { Side }
import ./panes { Viewport }
import ./picking
import ./prose
import ./undoing { is_put_back }

// What's being typed, which replaces the sentence at the cursor unless it's an addition.
pub data Draft { text: Text = "", addition: editing.Addition? = none }

// `conflict` names the files that someone else has changed. `other_texts` is the question about the
// review folder.
pub type Dialog = help | unsaved | conflict(Text) | other_texts

pub type App {
  pub readonly history: History,
  pub file_names: (Text, Text),
  pub cursor: Place = Place { at: 0, side: :left },
  pub viewport: Viewport = Viewport {},
  pub draft: Draft? = none,
  // The sentences that have been picked, to be pinned together.
  pub picks: List<Place> = [],
  pub dialog: Dialog? = none,
  // The number of the version that the files hold, or none if a save stopped partway.
  pub readonly saved_number: Int? = 0,
  // What came of the last key.
  pub notice: Text = "",
}
  // Nothing else that the reviser can do clears a mark, or rewords a sentence unnoticed.
  claim every pub method except [confirm, put_back, undo, redo] {
    keeps_marks(old @history.now.paired.pairings, @history.now.paired.pairings)
  }

  // Nor does anything else accept figures, not even confirming or pinning them.
  claim every pub method except [toggle_acceptance, undo, redo] {
    accepts_nothing(old @history.now.paired.pairings, @history.now.paired.pairings)
  }

  // Each thing that the reviser does is at most one step of undo.
  claim every pub method except [undo, redo] {
    @history == old @history
      or @history.past == old @history.past + [old @history.now] and @history.undone.is_empty()
  }

  // Only editing changes a text. Undo and redo take an edit back, or make it again.
  claim every pub method except [accept_draft, delete, put_back, undo, redo] {
    has_same_texts(old @history.now.paired.value, @history.now.paired.value)
  }

pub fn App.new(paired: Alignment, file_names: (Text, Text)) -> App {
  App { history: History.new(paired), file_names }
}

pub fn App.paired(self) -> read Alignment { @history.now.paired.value }

pub fn App.file_name(self, side: Side) -> Str {
  if side is :left { @file_names.0 } else { @file_names.1 }
}

pub fn App.go_to(edit self, place: Place) {
  @cursor = navigation.settled(@paired(), place)
  @viewport.follows_cursor = true
}

pub fn App.go_down(edit self) { @go_to(navigation.below(@paired(), @cursor)) }

pub fn App.go_up(edit self) { @go_to(navigation.above(@paired(), @cursor)) }

pub fn App.go_to_side(edit self, side: Side) { @go_to(Place { ..@cursor, side }) }

pub fn App.go_to_pairing(edit self, at: Size) { @go_to(Place { at, side: @cursor.side }) }

// Goes round to the other end if it has to.
pub fn App.go_to_outstanding(edit self, direction: panes.Direction) {
  listed = outstanding.positions(@paired())
  here = @cursor.at
  next = match direction {
    :forward => listed.first_where(at => at > here) else listed.first()
    :backward => listed.last_where(at => at < here) else listed.last()
  }

  @go_to_pairing(next else return @tell("Nothing is outstanding."))
}

pub fn App.turn_page(edit self, direction: panes.Direction) {
  @cursor = @viewport.turn_page(@paired(), direction, @cursor.side)
}

pub fn App.start_editing(edit self) {
  if @paired().pairings.is_empty() { return @start_adding(:paragraph) }
  @draft = Draft { text: breaks.offered(@paired().sentence(@cursor)?.text else "") }
}

pub fn App.start_adding(edit self, kind: editing.Addition) { @draft = Draft { addition: kind } }

pub fn App.accept_draft(edit self) {
  claim is_edit((old self).paired(), @paired(), old @cursor.side)

  draft = @draft.take() else return
  place = @cursor
  if draft.addition is some(kind) {
    var start = place
    @change((edit paired) => start = editing.add(edit paired, place, kind, draft.text))
    return @go_to(start)
  }

  @change((edit paired) => editing.write(edit paired, place, draft.text))
}

pub fn App.delete(edit self) {
  claim is_edit((old self).paired(), @paired(), old @cursor.side)

  place = @cursor
  @change((edit paired) => editing.delete(edit paired, place))
}

pub fn App.put_back(edit self) {
  claim if (old self).paired().sentence(old @cursor) is some(was)
      and was.agreed is some(agreed)
      and prose.lettering(agreed).size > 0 {
    is_put_back((old self).paired(), @paired(), old @cursor, was)
  } else {
    @history == old @history
  }

  place = @cursor
  if @paired().sentence(place)?.earlier_wording() is none {
    return @tell("There's no earlier wording here.")
  }

  @change((edit paired) => editing.put_back(edit paired, place))
  @tell("The old wording is back.")
}

pub fn App.confirm(edit self) {
  // It's the pairing at the cursor that's confirmed, and every other one keeps its marks.
  spec was = (old self).paired().pairings
  spec here = old @cursor.at
  claim if was.get(here) is some(pair) and pair.needs_review() {
    alignment.confirms(was, @paired().pairings, here)
  } else {
    @history == old @history
  }

  at = @cursor.at
  pair = @paired().pairings.get(at) else return
  if not outstanding.is_outstanding(pair) { return @tell("There's nothing to confirm here.") }
  advice = "The figures still differ. Correct them, or press f to accept them."
  if not pair.needs_review() {
    if pair.has_figures_to_settle() { return @tell(advice) }
    return @tell("This has no partner. Pin it if it should stand alone.")
  }

  @change((edit paired) => editing.confirm(edit paired, at))
  @tell(if pair.has_figures_to_settle() { "Confirmed. {advice}" } else { "Confirmed." })
}

pub fn App.toggle_acceptance(edit self) {
  // No sentence, pairing, pin or mark changes, and no acceptance but the one at the cursor.
  spec was = (old self).paired().pairings
  spec here = old @cursor.at
  claim alignment.differ_only_in_acceptances(was, @paired().pairings)
  claim if was.get(here) is some(pair) and pair.tally.differs() {
    alignment.differ_only_at(was, @paired().pairings, here)
      and @paired().pairings[here].is_accepted != pair.is_accepted
  } else {
    @history == old @history
  }

  at = @cursor.at
  if @paired().pairings.get(at) is some(pair) and pair.tally.differs() {
    was_accepted = pair.is_accepted
    @change((edit paired) => paired.set_acceptance(at, not was_accepted))
    return @tell(if was_accepted { "Acceptance withdrawn." } else { "Difference accepted." })
  }

  @tell("No figures differ here.")
}

pub fn App.toggle_pick(edit self) {
  if @paired().sentence(@cursor) is none { return @tell("There's no sentence here to pick.") }
  if @picks.find(@cursor) is some(at) { _ = @picks.remove(at) } else { @picks.push(@cursor) }
}

pub fn App.pin_picks(edit self) {
  picks = @picks
  @regroup((edit paired) => picking.pin(edit paired, picks)) catch _ {
    return @tell("That would cross or split a pinned pairing. Unpin that first.")
  }

  @tell("Pinned together. Press r to realign the rest around it.")
}

pub fn App.toggle_pin(edit self) {
  at = @cursor.at
  was_pinned = @paired().pairings.get(at)?.is_pinned else return
  @change((edit paired) => paired.set_pin(at, not was_pinned))
  @tell(if was_pinned { "Unpinned." } else { "Pinned." })
}

pub fn App.break_up(edit self) {
  at = @cursor.at
  pair = @paired().pairings.get(at) else return
  if pair.left.size + pair.right.size == 1 { return @tell("This sentence already stands alone.") }

  @regroup((edit paired) => paired.break_up(at))
  @tell("Broken apart. Realigning may pair these again, unless you pin one.")
}

pub fn App.realign(edit self) {
  claim alignment.pins(@paired().pairings) == alignment.pins((old self).paired().pairings)

  number = @history.now.number
  @regroup((edit paired) => paired.realign())
  @tell(if @history.now.number == number { "Realigning changed nothing." } else { "Realigned." })
}

pub fn App.undo(edit self) {
  claim @history.now == ((old @history.past).last() else old @history.now)

  @resume_at(@history.undo() else return @tell("There's nothing to undo."))
  @tell("Undone.")
}

pub fn App.redo(edit self) {
  claim @history.now == ((old @history.undone).last() else old @history.now)

  @resume_at(@history.redo() else return @tell("There's nothing to redo."))
  @tell("Redone.")
}

pub fn App.has_unsaved_changes(self) -> Bool { @saved_number != @history.now.number }

pub fn App.note_saved(edit self, notice: Str) {
  @saved_number = @history.now.number
  @tell(notice)
}

pub fn App.fail_to_save(edit self, notice: Str) {
  @saved_number = none
  @tell(notice)
}

pub fn App.tell(edit self, notice: Str) { @notice = notice }

// Every change to the texts or the pairings goes through here, as one step of undo.
fn App.change<E>(edit self, make: fn(edit Alignment) fails E) {
  var changed = copy @paired()
  make(edit changed)
  if changed == @paired() { return }

  @history.record(changed, @cursor)
  @resume_at(@cursor)
}

// Picks are places, so they mean nothing once the pairings have changed.
fn App.resume_at(edit self, place: Place) {
  @picks.clear()
  @go_to(place)
}

// Changes which sentences are paired, and keeps the cursor on its sentence.
fn App.regroup<E>(edit self, make: fn(edit Alignment) fails E) {
  number = navigation.sentence_number(@paired(), @cursor)
  @change(make)
  @go_to(navigation.place_of(@paired(), @cursor.side, number))
}
