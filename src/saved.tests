import ./alignment { Place }
import ./editing
import ./tests/reviser { reopened }
import ./tests/samples { english, french }

test "pins, breaks and marks are read back as they were" {
  var paired = Alignment.of(english, french)
  editing.write(edit paired, Place { at: 4, side: :left }, "No stop, so it runs on")
  editing.delete(edit paired, Place { at: 0, side: :right })
  paired.set_pin(3, true)
  paired.break_up(2)
  expect reopened(paired) == Resumed { paired }
}

test "texts in the other order are refused" {
  expect resume(encode(Alignment.of(english, french)), french, english) fails Swapped {}
}

test "saved pairings that break the rules are refused" {
  contents = each(
    "shopping list",
    `{"pairings":[{"left":[],"right":[],"is_pinned":false}]}`,
    `{"pairings":[{"left":[{"space":"","text":"A","agreed":"B"}],"right":[{"space":"","text":"C"}],"is_pinned":false}]}`,
  )
  expect resume(contents, "A", "C") fails json.Error { .. }
}

test "a text that was replaced by a copy of the other, which was then revised, isn't a swap" {
  paired =
    resume(encode(Alignment.of(english, french)), english.replace("90", "60"), english).paired
  expect paired.text(:right) == english and paired.pairings[4].right[0].is_marked
}

// What has become of one sentence of a text since the save.
type Fate = kept | reworded | copied_from_other

fn version(own: Str, other: Str, fates: [Fate]) -> Text {
  var text = ""
  for at, fate in fates {
    text.add(match fate {
      :kept => "{own} clause {at} holds.\n"
      :reworded => "{own} clause {at} lapses.\n"
      :copied_from_other => "{other} clause {at} holds.\n"
    })
  }

  text
}

test "the order is only refused if neither text is in its place" (
  left_fates: [Fate; 4],
  right_fates: [Fate; 4],
) {
  first: [Fate; 4] = [:kept; 4]
  contents = encode(Alignment.of(version("En", "Fr", first), version("Fr", "En", first)))
  (left, right) = (version("En", "Fr", left_fates), version("Fr", "En", right_fates))
  are_their_own = [left_fates, right_fates].map(fates => {
    fates.has(:kept) and not fates.has(:copied_from_other)
  })

  if are_their_own.has(true) { expect resume(contents, left, right) succeeds }
  if not are_their_own.has(false) { expect resume(contents, right, left) fails Swapped {} }
}

test "texts in the other order are refused however they've been rewrapped" {
  contents = encode(Alignment.of("Tell the Parties.", "Informez les Parties."))
  expect resume(contents, "Informez\u{a0}les\nParties.", "Tell the\nParties.") fails Swapped {}
}

test "deleted sentences don't count in telling whether a folder is for these texts" {
  var paired = Alignment.of("One. Two. Six. Ten.", "Un.")
  for place in paired.places(:left)[1..] { editing.delete(edit paired, place) }
  expect not resume(encode(paired), "One.", "Autre.").may_be_other_texts
  expect resume(encode(paired), "Two. Six. Ten.", "Autre.").may_be_other_texts
}

test "in recognizing a text, one copy of a sentence doesn't stand for several, nor several for others" {
  contents = encode(Alignment.of("Free. Free. Free. Cod.", ""))
  expect resume(contents, each("Free. Eel.", "Cod. Cod. Cod."), "").may_be_other_texts
  expect not resume(contents, "Free. Eel. Free.", "").may_be_other_texts
}

test "any texts open if both were saved empty" {
  expect not resume(encode(Alignment.of("", "\n")), english, french).may_be_other_texts
}

test "damage to the saved spacing is mended from the texts" {
  paired = Alignment.of(english, french)
  contents = encode(paired).replace(`"space":" "`, `"space":"n"`)
  expect resume(contents, english, french) == Resumed { paired }
}

test "a new change doesn't get the number of a confirmed one that a saved mark is for" {
  var paired = Alignment.of("One.", "Un.")
  editing.write(edit paired, Place { at: 0, side: :left }, "Two.")
  paired.break_up(0)
  editing.confirm(edit paired, 0)
  resumed = reopened(paired, "Six.").paired
  expect resumed.pairings[1].right[0].marked_for == [1] and resumed.pairings[0].left[0].change == 2
}
