import ./alignment { Place }
import ./editing
import ./samples { english, french }

test "pins, breaks and marks are read back as they were" {
  var paired = Alignment.of(english, french)
  editing.write(edit paired, Place { at: 4, side: :left }, "No stop, so it runs on")
  editing.delete(edit paired, Place { at: 0, side: :right })
  paired.set_pin(3, true)
  paired.break_up(2)
  expect resume(encode(paired), paired.text(:left), paired.text(:right)) == (paired, 0)
}

test "texts in the other order are refused" {
  expect resume(encode(Alignment.of(english, french)), french, english) fails Swapped {}
}

test "a file that breaks the rules is refused" {
  contents = each(
    "shopping list",
    `{"pairings":[{"left":[],"right":[],"is_pinned":false}]}`,
    `{"pairings":[{"left":[{"space":"","text":"A","agreed":"B"}],"right":[{"space":"","text":"C"}],"is_pinned":false}]}`,
  )
  expect resume(contents, "A", "C") fails json.Error { .. }
}

test "a text that was replaced by a copy of the other, which was then revised, isn't a swap" {
  (paired, _) = resume(encode(Alignment.of(english, french)), english.replace("90", "60"), english)
  expect paired.text(:right) == english and paired.pairings[4].right[0].is_marked
}
