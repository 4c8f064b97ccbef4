import server/scenarios { write_file }
import ./alignment { Place }
import ./editing
import ./outstanding
import ./pairing
import ./saved
import ./tests/machine { expect_files, expect_in_list, press, quit, start_with, with_texts }
import ./tests/reviser { Reviser, page_down, page_up, writing }
import ./tests/samples { mark_count, texts }

test "an older folder opens with its marks, though it took blank lines for sentences" {
  contents = [
    `{"pairings":[{"left":[{"space":"\n\n","text":"One.","agreed":"Two."}],`,
    `"right":[{"space":"\n\n","text":"Deux.","is_marked":true},`,
    `{"space":"\n","text":"\u00a0","is_marked":true}],"is_pinned":false},`,
    `{"left":[],"right":[{"space":"\n","text":"\u00a0"}],"is_pinned":false},`,
    `{"left":[{"space":"\n\n","text":"End."}],`,
    `"right":[{"space":"\n","text":"\u2009"},{"space":"\n","text":"\u00a0Fin."}],"is_pinned":true}]}`,
  ].join("")
  (left, right) = ("One.\n\nEnd.\n", "Deux.\n\u{a0}\n\u{a0}\n\u{2009}\n\u{a0}Fin.\n")
  resumed = saved.resume(contents, left, right)
  var reviser = Reviser.starting_with(resumed.paired)
  expect resumed.changes == 0 and mark_count(resumed.paired) == 2 and reviser.marked() == [0]
  expect reviser.press("lj{page_up}").contains("1 outstanding")
  expect reviser.press("cj").contains("0 outstanding")
  expect samples.outline(reviser.app.paired()) == "1-1 1=1"
  expect texts(reviser.app.paired()) == (left, right)
}

test "a marked blank line that's a sentence's only partner is still shown" {
  contents = [
    `{"pairings":[{"left":[{"space":"","text":"One.","agreed":"Two."}],`,
    `"right":[{"space":"","text":"\u00a0","is_marked":true}],"is_pinned":false}]}`,
  ].join("")
  var reviser = Reviser.starting_with(saved.resume(contents, "One.", "\u{a0}").paired)
  expect reviser.press("l{page_down}").contains("─!─ !")
}

test "w works in an older folder, and leaves a mark whose cause isn't known" {
  contents = [
    `{"pairings":[{"left":[{"space":"\n\n","text":"One.","agreed":"1.\tTwo."}],`,
    `"right":[{"space":"\n\n","text":"1. Deux.","is_marked":true}],"is_pinned":false},`,
    `{"left":[{"space":" ","text":"Six."}],`,
    `"right":[{"space":" ","text":"Dix.","is_marked":true}],"is_pinned":false}]}`,
  ].join("")
  var reviser = Reviser.starting_with(saved.resume(contents, "One. Six.", "1. Deux. Dix.").paired)
  _ = reviser.press("wj{writing("Ten.")}w")
  expect reviser.text() == "1.\tTwo. Six." and reviser.outstanding() == [1]
}

test "a folder from before figures were compared opens with its pin, and they're compared" {
  contents = [
    `{"pairings":[{"left":[{"space":"\n\n","text":"Reports are public.","is_marked":false}],`,
    `"right":[{"space":"\n\n","text":"Les rapports sont publics.","is_marked":false}],`,
    `"is_pinned":false},{"left":[{"space":" ","text":"Notice is 12 months.","is_marked":false}],`,
    `"right":[{"space":" ","text":"Le préavis est de 18 mois.","is_marked":false}],`,
    `"is_pinned":true}]}`,
  ].join("")
  paired = saved.resume(contents, samples.twelve_months, samples.eighteen_months).paired
  expect samples.outline(paired) == "1-1 1=1" and outstanding.positions(paired) == [1]
}

test "an older folder's mark is for the changes that it's paired with, if there are any" {
  contents = [
    `{"pairings":[{"left":[{"space":"\n\n","text":"Take 1.","agreed":"Two."}],`,
    `"right":[{"space":"\n\n","text":"Deux.","is_marked":true}],`,
    `"is_pinned":true,"is_accepted":true},`,
    `{"left":[{"space":" ","text":"Six.","is_marked":true}],`,
    `"right":[{"space":" ","text":"Dix.","agreed":"Six.","is_marked":true}],"is_pinned":false}]}`,
  ].join("")
  pairings = saved.resume(contents, "Take 1. Six.", "Deux. Dix.").paired.pairings
  expect pairings.flat_map(pair => (pair.left + pair.right).map(s => (s.change, s.marked_for)))
    == [(1, []), (none, [1]), (none, [4]), (4, [pairing.unknown_change])]
  expect pairings[0].is_pinned and pairings[0].is_accepted
}

test "a deletion in an older folder comes back, and a sentence can be added in its place" {
  contents = [
    `{"pairings":[{"left":[{"space":"\n\n","text":"Title"}],"right":[],"is_pinned":false},`,
    `{"left":[{"space":"\n\n","text":"","agreed":"One."}],`,
    `"right":[{"space":"\n\n","text":"Un.","is_marked":true}],"is_pinned":false},`,
    `{"left":[{"space":"\n\n","text":"Two."}],"right":[{"space":" ","text":"Deux."}],`,
    `"is_pinned":false}]}`,
  ].join("")
  var paired = saved.resume(contents, "Title\n\nTwo.", "Un. Deux.").paired
  place = Place { at: 1, side: :left }
  if each(false, true) {
    editing.put_back(edit paired, place)
  } else {
    _ = editing.add(edit paired, place, :sentence, "One.")
  }

  expect paired.text(:left) == "Title\n\nOne. Two."
}

test "an older folder has no margins, and still takes back a column that's emptied in one" {
  contents =
    `{"pairings":[{"left":[{"space":"\n\n","text":"Cod\tNorth\t5"}],"right":[],"is_pinned":false}]}`
  (revised, expected) =
    each(("\tNorth\t\n", "Cod\tNorth\t5\n"), ("  Cod\tNorth\t6\t\n", "  Cod\tNorth\t5\t\n"))
  var paired = saved.resume(contents, revised, "").paired
  editing.put_back(edit paired, Place { at: 0, side: :left })
  expect paired.text(:left) == expected
}

test "a folder with no numbers or margins, a blank line and a bare deletion opens, and w works in it"
    with scenarios {
  contents = [
    `{"pairings":[{"left":[{"space":"\n\n","text":"Take 1.","agreed":"Take one."}],`,
    `"right":[{"space":"\n\n","text":"Prenez 1.","is_marked":true}],"is_pinned":true},`,
    `{"left":[],"right":[{"space":"\n","text":"\u00a0"}],"is_pinned":false},`,
    `{"left":[{"space":"\n\n","text":"","agreed":"Two."}],`,
    `"right":[{"space":"\n","text":"Deux.","is_marked":true}],"is_pinned":false}]}`,
  ].join("")
  right = "Prenez 1.\n\u{a0}\nDeux."
  with_texts(() => {
    write_file("review/pairings.json", contents)
    editor = start_with("Take 1.", right, "Pairing 1 of 2")
    press(editor, "", "2 outstanding")
    press(editor, "wjws", "list of 1 outstanding")
    expect_files("Take one.\n\nTwo.", right)
    expect_in_list("Figures differ: (none) | 1\n")
    press(editor, "k", "═─#─═")
    quit(editor)
  })
}
