import ../editing
import ../saved
import ../tests/reviser { Reviser, reopened }
import ../tests/samples { Scraps, left, some_place, text_from }

test "each kind of spill is saved in the shape that pairings.json gives it, and is undone" {
  (text, is_elsewhere, revised, expected) = each(
    ("Cod\t500", false, "Cod\t", `{"end":"ending","spacing":"\t","gap_breaks":0}`),
    (
      "\n\t14\t40",
      true,
      "\nLing\t14\t40",
      `{"end":"opening","spacing":"","gap_breaks":1,`
        + `"replaced":{"in_file":"\t","own":"\t","is_line_edge":true}}`,
    ),
  )
  var reviser = Reviser.of(text, "")
  if is_elsewhere { reviser.reopen(revised) } else { reviser.write(0, revised) }
  expect saved.encode(reviser.app.paired()).contains("\"spills\":[{expected}]")
  reviser.reopen()
  reviser.put_back(0)
  expect reviser.text() == text
}

const rows = "\u{feff}Cod\tNorth\t\t500\t\n\tEel\tSouth\t\t70\r\n"

test "rows whose outer columns were emptied are put back as they were, in either order" {
  var paired = Alignment.of(rows, "")
  editing.write(edit paired, left(0), "\tWest\t\t")
  editing.write(edit paired, left(1), "Eel\tSouth\t\t")
  editing.write(edit paired, left(1), "\tSouth")
  expect paired.text(:left) == "\u{feff}\tWest\t\t\t\n\t\tSouth\t\t\r\n"

  paired = reopened(paired).paired
  first = each(0, 1)
  for at in [first, 1 - first] { editing.put_back(edit paired, left(at)) }
  expect paired.pairings == Alignment.of(rows, "").pairings
  expect paired.text(:left) == rows
}

test "w leaves spacing that was typed by itself, and that of a confirmed change" {
  var paired = Alignment.of("Cod\t500\n", "")
  editing.write(edit paired, left(0), "Cod\t")
  editing.confirm(edit paired, 0)
  editing.write(edit paired, left(0), "Eel")
  editing.write(edit paired, left(0), "  Eel")
  editing.put_back(edit paired, left(0))
  expect paired.text(:left) == "  Cod\t\n"
}

test "a sentence that was added after a rewording is still set off once that's put back" {
  (typed, kind, expected) = each(
    ("Fish ", editing.Addition.sentence, "Fish\nof old Eels. "),
    ("Fish\n", editing.Addition.paragraph, "Fish\nof old\n\nEels.\n"),
  )
  var paired = Alignment.of("Fish\nof old", "")
  editing.write(edit paired, left(0), typed)
  _ = editing.add(edit paired, left(0), kind, "Eels.")
  editing.put_back(edit paired, left(0))
  expect paired.text(:left) == expected
}

type Drafts = List<Scraps> where 1 <= it.size <= 3

test "however often a sentence is reworded, putting it back leaves its file as it was" (
  scraps: Scraps,
  choice: u8,
  drafts: Drafts,
) {
  text = text_from(scraps)
  var paired = Alignment.of(text, text)
  first = copy paired.pairings
  place = some_place(paired, :left, choice) else return
  for number, draft in drafts {
    typed = text_from(draft)
    (opening, rest) = prose.cut_spacing(typed)
    ending = prose.split(rest).margins.ending
    editing.write(edit paired, place, "{opening}draft {number}{ending}")
  }

  editing.put_back(edit paired, place)
  expect paired.text(:left) == text and paired.pairings == first
}

test "rows whose outer columns were emptied in another program are put back as they were" {
  text = "Cod\tNorth\t\t500\n\tEel\tSouth\t70\t\r\nRay\tWest\t9\n"
  var revised = Text(text)
  for cell in each("Cod 500 Eel 70 Ray 9", "North 500", "Eel South").words() {
    revised = revised.replace(cell, "")
  }

  var paired = reopened(Alignment.of(text, ""), revised).paired
  for at in 0..3 { editing.put_back(edit paired, left(at)) }
  expect paired.text(:left) == text
}

test "w leaves the spacing that was already there, and another program's new lines" {
  text = "\tReports are public.\n\nFees are due. \n"
  (revised, expected) = each(
    (text, text),
    (text.replace("\n", "\r\n"), text.replace("\n", "\r\n")),
    (text.replace("\n\n", " \n\n\n  "), text.replace("\n\n", "\n\n\n")),
  )
  var paired = reopened(
    Alignment.of(text, ""),
    revised
      .replace("Reports are public", "Lists are kept")
      .replace("Fees are due", "Dues are paid"),
  ).paired
  for at in 0..2 { editing.put_back(edit paired, left(at)) }
  expect paired.text(:left) == expected
}

test "w leaves an indent from a separate change elsewhere, and new spacing within a line" {
  var reviser = Reviser.of("One. Two.\n", "")
  versions = each(["Six. Ten.\n", "\tSix. Ten. \n"], ["\tOne. Two. \n", "\tSix.  Ten. \n"])
  for version in versions { reviser.reopen(version) }
  for number in 0..2 { reviser.put_back(number) }
  expect reviser.text() == versions[1].replace("Six", "One").replace("Ten", "Two")
}

test "a file's own margins aren't taken for what an emptied column left there" {
  text = "\tCod\tNorth\t500\t\n"
  var paired = reopened(Alignment.of(text, ""), "\t\tNorth\t\t\n").paired
  editing.put_back(edit paired, left(0))
  expect paired.text(:left) == text
}

test "two neighbors take their spacing out of the gap between them, in either order" {
  (text, spacing) = each(("One. Two.", "\n"), ("一。二。", " "))
  var paired = Alignment.of(text, "")
  editing.write(edit paired, left(0), "Six.{each("", spacing)}")
  editing.write(edit paired, left(1), "{spacing}Ten.")
  first = each(0, 1)
  for at in [first, 1 - first] { editing.put_back(edit paired, left(at)) }
  expect paired.text(:left) == text
}

test "a row whose first or last column was filled or emptied elsewhere is put back as it was" {
  (row, revised) = each(
    ("\t14\t40", "Ling\t14\t40"),
    ("Hake\t50\t60", "\t55\t60"),
    ("12\t12\t30", "\t12\t30"),
    ("Hake\t50\t", "Hake\t50\t60"),
    ("\tReports are public.", "1.\tReports are public."),
  )
  text = "Cod\t10\t20\n{row}\n"
  var reviser = Reviser.of(text, text)
  reviser.reopen("Cod\t10\t20\n{revised}\n")
  reviser.put_back(1)
  expect reviser.text() == text and reviser.outstanding() == []
}

table Cell | text: Str {
  empty    | ""
  twelve   | "12"
  fifty    | "50"
  name     | "Hake"
  padded   | " Ling "
}

// The row has two sentences, and each has three columns, of which the middle one is never empty.
fn row_of(cells: [Cell; 4], word: Str) -> Text {
  "{cells[0].text}\t{word}\t{cells[1].text}\tIt is allowed.\t{cells[2].text}\t{word}2\t{cells[3].text}"
}

test "whatever another program does to a row's columns, putting it back gives the row as it was" (
  first: [Cell; 4],
  revisions: [[Cell; 4]; 2],
  is_top: Bool,
  is_bottom: Bool,
  is_backward: Bool,
) {
  above = if is_top { "\u{feff}" } else { "Cod\t10\t\n" }
  below = if is_bottom { "" } else { "\r\n\tEel\t30\n" }
  text = "{above}{row_of(first, "North")}{below}"
  var reviser = Reviser.of(text, text)
  for at, cells in revisions { reviser.reopen("{above}{row_of(cells, "Zone{at}")}{below}") }

  for number in 0..4 {
    reviser.put_back(if is_backward { 3 - number } else { number })
  }

  expect reviser.text() == text and reviser.outstanding() == []
}

test "a sentence gets back the indent that a deleted one had left it, even once that's confirmed" {
  text = "Cod\t10\n\tIt is allowed.\t14\t40\n"
  var reviser = Reviser.of(text, text)
  reviser.delete(1)
  reviser.reopen("Cod\t10\nLing\t14\t40\n")
  reviser.go_to(1)
  is_confirmed = each(false, true)
  if is_confirmed { reviser.app.confirm() }
  reviser.put_back(if is_confirmed { 1 } else { 2 })
  expect reviser.text() == "Cod\t10\n\t14\t40\n"
}

test "a line that a neighbor's rewording has ended isn't taken for the one that was changed" {
  text = "One.\tTwo.\n"
  var reviser = Reviser.of(text, text)
  reviser.delete(1)
  reviser.reopen("Six.\t\t\n")
  for typed in ["Ten.", "\t\nTwelve."] { reviser.write(1, typed) }
  for number in 0..2 { reviser.put_back(number) }
  expect reviser.text() == text
}
