// The rules that must always hold, tried on any run of actions.
import random
import ../alignment { Alignment, Place }
import ../figures { Tally }
import ../pairing { Pairing, Side }
import ./actions { Action, Prelude, act }
import ./reviser { Reviser, reopened }
import ./samples { english, french, mark_count, outline, review_states, texts }

// What an acceptance is for: how many sentences each side has, and their figures.
fn counts_and_figures(pair: Pairing) -> (List<Int>, Tally) {
  (Side.all.map(side => Int(pair.on(side).count(s => s.text != ""))), pair.tally)
}

// Where each pairing starts and ends in the two texts.
fn extents(paired: Alignment) -> List<(Int, Int, Int, Int)> {
  var found = List<(Int, Int, Int, Int)>(), left = 0, right = 0
  for pair in paired.pairings {
    found.push((left, right, left + pair.left.size, right + pair.right.size))
    (left, right) = (left + pair.left.size, right + pair.right.size)
  }

  found
}

// Follows each accepted pairing through the action. No other may be accepted afterward.
fn expect_acceptances(action: Action, cursor: Place, before: Alignment, after: Alignment) {
  (old_extents, new_extents) = (extents(before), extents(after))
  growth = after.pairings.size - before.pairings.size
  var expected = List.filled(after.pairings.size, false)
  for at, was in before.pairings {
    is_toggled = action is :accept and at == cursor.at and was.tally.differs()
    if was.is_accepted == is_toggled { continue }

    var to: Int = if at > cursor.at { at + growth } else { at }
    if action is :pin | :break_up | :realign {
      to = new_extents.find(old_extents[at]) else continue
    }

    expected[to] = counts_and_figures(after.pairings[to]) == counts_and_figures(was)
  }

  expect after.pairings.map(pair => pair.is_accepted) == expected
}

// Just the sentence at the cursor changes, and no pin or pairing does.
fn expect_put_back(cursor: Place, before: Alignment, after: Alignment) {
  expect outline(after) == outline(before)
  expect after.text(cursor.side.other()) == before.text(cursor.side.other())
  for at, pair in before.pairings {
    for index, was in pair.on(cursor.side) {
      now = after.pairings[at].on(cursor.side)[index]
      expect now.is_marked == was.is_marked
      if (at, index) == (cursor.at, cursor.index) and was.agreed is some(agreed) and agreed != "" {
        expect now.text == agreed and now.agreed is none
      } else {
        expect now.text == was.text and now.agreed == was.agreed
      }
    }
  }
}

fn expect_rules(action: Action, cursor: Place, before: Alignment, after: Alignment) {
  expect action.may_reword or texts(after) == texts(before)
  expect action.may_clear_marks or mark_count(after) >= mark_count(before)
  if action is :realign {
    expect after.pairings.filter(p => p.is_pinned) == before.pairings.filter(p => p.is_pinned)
  }

  if action is :accept {
    expect review_states(after) == review_states(before) and outline(after) == outline(before)
  }

  if action is :put_back { expect_put_back(cursor, before, after) }
  if action is not :undo | :redo { expect_acceptances(action, cursor, before, after) }
  if action is :extend | :split and not before.pairings.is_empty() {
    expect after.pairings[cursor.at].on(cursor.side.other()).all(partner => partner.is_marked)
  }
}

// Checks the rules after each action, and then that the result can be saved, and wholly undone.
fn Reviser.check_rules(edit self, actions: [Action], perform: fn(edit Reviser, Action)) {
  first = copy @app.paired()
  for action in actions {
    (before, cursor) = (copy @app.paired(), @app.cursor)
    perform(edit self, action)
    expect_rules(action, cursor, before, @app.paired())
  }

  last = copy @app.paired()
  expect reopened(last).paired.pairings == last.pairings
  for _ in actions { perform(edit self, :undo) }
  expect @app.paired() == first
}

type Actions = List<Action> where it.size <= 100
type Extent = Int where 1 <= it <= 40

test "the rules hold whatever is pressed, on a screen of any size" (
  actions: Actions,
  columns: Extent,
  rows: Extent,
) {
  set_time_limit(120s)
  var reviser = Reviser.of(english, french, (2 * columns, rows))
  reviser.check_rules(actions, (edit pressed, action) => _ = pressed.press(action.keys))
}

test "the rules hold over a run of 500 actions" (seed: u64) {
  set_time_limit(120s)
  var rng = random.new(seed), reviser = Reviser.new()
  actions = List.filled_by(500, _ => Action.all[rng.below(Action.all.size)])
  reviser.check_rules(actions, (edit used, action) => act(edit used.app, action))
}

test "the rules hold when every passage starts with an accepted difference" (actions: Prelude) {
  var paired = Alignment.of(english, french.replace(".", " (voir 7)."))
  for at in 0..paired.pairings.size { paired.set_acceptance(at, true) }
  expect paired.pairings.count(pair => pair.is_accepted) == 4

  var reviser = Reviser.starting_with(paired)
  reviser.app.go_to_pairing(2)
  reviser.check_rules(actions, (edit used, action) => act(edit used.app, action))
}

// A slow model of the marks, for actions that add and drop no sentence. A sentence is known by its
// side and its position in its text.
type Name = (Side, Int)

// `cause` is the changed sentence that `owner` has to be reviewed for, or none once that's
// confirmed.
data Review { owner: Name, cause: Name? }

fn names_in(paired: Alignment, at: Size) -> List<Name> {
  Side.all.flat_map(side => {
    first = paired.pairings[..at].sum(pair => pair.on(side).size)
    List.filled_by(paired.pairings[at].on(side).size, index => (side, first + index))
  })
}

const regrouping_actions: List<Action> = [
  :extend,
  :put_back,
  :put_back,
  :confirm,
  :break_up,
  :realign,
  :pick,
  :pin,
]

test "a sentence is marked just while some partner's change is neither reviewed nor put back" (
  seed: u64,
) {
  set_time_limit(120s)
  var rng = random.new(seed), reviser = Reviser.new(), changed = List<Name>(), due = List<Review>()
  for _ in 0..60 {
    before = copy reviser.app.paired()
    side = Side.all[rng.below(2)]
    place = before.places(side)[rng.below(before.places(side).size)]
    name: Name = (side, before.places(side).count(other => other.is_before(place)))
    action = regrouping_actions[rng.below(regrouping_actions.size)]
    reviser.app.go_to(place)
    act(edit reviser.app, action)

    if action is :extend { changed.push_unique(name) }
    if action is :put_back {
      changed.retain(other => other != name)
      due.retain(review => review.cause != name)
    }

    if action is :confirm {
      agreed = names_in(before, place.at)
      changed.retain(other => not agreed.has(other))
      due.retain(review => not agreed.has(review.owner))
      for edit review in due {
        if review.cause is some(cause) and agreed.has(cause) { review.cause = none }
      }
    }

    after = copy reviser.app.paired()
    for at, pair in after.pairings {
      names = names_in(after, at)
      for owner in names {
        for cause in names.filter(other => other.0 != owner.0 and changed.has(other)) {
          due.push_unique(Review { owner, cause })
        }
      }

      expect (pair.left + pair.right).map(s => (s.is_changed(), s.is_marked))
        == names.map(own => (changed.has(own), due.any(review => review.owner == own)))
    }

    if rng.below(10) == 0 { reviser.reopen() }
  }
}
