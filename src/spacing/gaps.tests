import random
import ../app { Draft }
import ../navigation
import ../prose { Prose }
import ../tests/reviser { Reviser, reopened }
import ../tests/samples

test "the example atop gaps.stet has the gap, the surroundings and the closing that it says" {
  text = "Title\n\nOne.  Two. Six.\n"
  two = Place { at: 2, side: :left }
  var reviser = Reviser.of(text, text)
  for number in [1, 2] { reviser.delete(number) }
  gap = before(reviser.app.paired(), two)
  expect gap.space == "\n\n" and gap.deleted.size == 2 and gap.parts == ["\n\n", "  ", " "]
  expect surroundings(reviser.app.paired(), two) == Surroundings { before: "  ", after: " " }
  reviser.put_back(2)
  expect reviser.text() == "Title\n\nTwo. Six.\n"

  reviser = Reviser.of(text, text)
  reviser.reopen("Title\n\n Six.\n")
  outline = Outline { count: 3, first: "\n\n", last: " " }
  expect surroundings(reviser.app.paired(), gap.deleted[0])?.closings
    == [Closing { outline, space: "\n\n " }]
  reviser.delete(3)
  reviser.put_back(3)
  expect reviser.text() == "Title\n\n Six.\n"
}

const reports = "Article 2\nReports\n\nReports are public.  They are free. Fees are waived.\n"

const rapports =
  "Article 2\nRapports\n\nLes rapports sont publics. Ils sont gratuits. Les frais sont levés.\n"

const table_rows = "Cod\tNorth\t100\t\n\tHake\tIt is allowed.\t40\n"

test "a sentence that's deleted and put back leaves its file as it was" {
  (left, right, count) = each(
    (reports, rapports, 5),
    (table_rows, table_rows, 3),
    ("上诉免费。各方应：\n", "上诉免费。各方应：\n", 2),
  )
  var reviser = Reviser.of(left, right)
  number = each(0..count)
  reviser.delete(number)
  expect reviser.text() != left
  reviser.put_back(number)
  expect reviser.text() == left and reviser.outstanding() == []
}

const orders: List<[Size; 3]> = [[2, 3, 4], [2, 4, 3], [3, 2, 4], [3, 4, 2], [4, 2, 3], [4, 3, 2]]

test "a paragraph's sentences come back as they were in any order, and in a later run" {
  var reviser = Reviser.of(reports, rapports)
  for number in orders[each(0..6)] { reviser.delete(number) }
  if each(false, true) { reviser.reopen() }
  for number in orders[each(0..6)] { reviser.put_back(number) }
  expect reviser.text() == reports
}

test "a paragraph comes back by itself, though the other text runs it into the next" {
  left = "Reports are public.\n\nFees are due in March.\n\nAppeals are free.\n"
  right = "Les rapports sont publics.\n\nLes droits sont dus en mars. Les recours sont gratuits.\n"
  var reviser = Reviser.of(left, right)
  if each(false, true) {
    reviser.delete(1)
  } else {
    reviser.reopen("Reports are public.\n\nAppeals are free.\n")
  }

  if each(false, true) { reviser.put_back(1) } else { reviser.write(1, "Fees are due in March.") }
  expect reviser.text() == left
}

table Separator | text: Str {
  space         | " "
  spaces        | "  "
  tab           | "\t"
  tabs          | "\t\t"
  line          | "\n"
  row           | "\t\r\n\t"
  paragraph     | "\n\n"
  padded        | " \n\u{a0}\n\n  "
  nothing       | ""
}

table Wording | text: Str {
  sentence    | "Cod# is fished."
  heading     | "Article #"
  chinese     | "上诉#。"
}

// A sentence, and what follows it in each text.
data Entry { wording: Wording, left: Separator, right: Separator }

type Entries = List<Entry> where 1 <= it.size <= 5

fn laid_out(entries: [Entry], side: Side) -> Text {
  var text = ""
  for number, entry in entries {
    text.add(entry.wording.text.replace("#", "{number}"))
    text.add(if side is :left { entry.left.text } else { entry.right.text })
  }

  text
}

// Which of the gaps beside a sentence another program leaves when it deletes it.
type Leftover = before | after | both

// The spacing and the sentences of a text, in turn.
fn runs_of(paired: Alignment) -> List<Text> {
  text = paired.prose(:left)
  var runs: List<Text> = [text.gap(0)]
  for at, piece in text.pieces { runs += [piece.text, text.gap(at + 1)] }
  runs
}

// A sentence that's deleted is retyped by rewording it. One that's reworded elsewhere may get a new
// indent and tail.
type Deed =
  | delete
  | delete_elsewhere(Leftover)
  | reword(Separator, Separator)
  | reword_elsewhere(Separator, Separator)
  | put_back
  | reopen

data Step { deed: Deed, choice: u8 }

type Steps = List<Step> where it.size <= 8

// To indent a line that only a rewording has made is more than a rewording, and isn't undone.
fn has_typed_break(paired: Alignment) -> Bool {
  paired.pairings.any(pair => pair.left.any(s => s.spills.any(spill => spill.spacing.has('\n'))))
}

fn Reviser.perform(edit self, deed: Deed, number: Size, new_word: Str, may_indent: Bool = false) {
  paired = copy @app.paired()
  var runs = runs_of(paired)
  position =
    paired.places(:left).find(navigation.place_of(paired, :left, number)).map(n => 2 * n + 1)
  match deed {
    :delete => @delete(number)
    :reword(opening, ending) => @write(number, "{opening.text}{new_word}{ending.text}")
    :put_back => @put_back(number)
    :reopen => @reopen()
    :delete_elsewhere(leftover) => {
      at = position else return
      runs[at].clear()
      if leftover is :before { runs[at + 1].clear() }
      if leftover is :after { runs[at - 1].clear() }
      @change_elsewhere(runs, runs.size - 2)
    }
    :reword_elsewhere(indent, tail) => {
      at = position else return
      runs[at].insert(0, new_word)
      if may_indent and not has_typed_break(paired) {
        if at == 1 or runs[at - 1].has('\n') {
          runs[at - 1] = spaces.with_indent(runs[at - 1], indent.text)
        }

        if at == runs.size - 2 or runs[at + 1].has('\n') {
          runs[at + 1] = spaces.with_tail(runs[at + 1], tail.text)
        }
      }

      @change_elsewhere(runs, runs.size)
    }
  }
}

// A change that runs two sentences together does more than reword or delete one, and is left out.
fn Reviser.change_elsewhere(edit self, runs: [Text], run_count: Int) {
  later = reopened(@app.paired(), runs.join("")).paired
  if runs_of(later).size == run_count { self = Reviser.starting_with(later) }
}

test "whatever is reworded or deleted, putting it all back in any order gives the file as it began" (
  opening: Separator,
  entries: Entries,
  steps: Steps,
  seed: u64,
) {
  text = "\u{feff}{opening.text}{laid_out(entries, :left)}"
  var reviser = Reviser.of(text, laid_out(entries, :right))
  count = reviser.app.paired().places(:left).size
  for at, step in steps {
    reviser.perform(step.deed, Int(step.choice) % count, "Draft{at}", may_indent: true)
  }

  var order = List.filled_by(count, number => number), rng = random.new(seed)
  rng.shuffle(edit order)
  for number in order { reviser.put_back(number) }
  expect reviser.text() == text
}

// The file may begin with the gap that another program left, which is no plain one.
test "putting back gives the file as it began, even if other sentences were deleted before that" (
  entries: Entries,
  earlier: [(u8, Leftover); 2],
  steps: Steps,
  seed: u64,
) {
  var reviser = Reviser.of(laid_out(entries, :left), laid_out(entries, :right))
  var order = List.filled_by(reviser.app.paired().places(:left).size, number => number)
  for (choice, leftover) in earlier {
    if order.size == 1 { break }
    reviser.perform(:delete_elsewhere(leftover), order.remove(Int(choice) % order.size), "")
  }

  text = reviser.text()
  for at, step in steps {
    reviser.perform(step.deed, order[Int(step.choice) % order.size], "Draft{at}")
  }

  var rng = random.new(seed)
  rng.shuffle(edit order)
  for number in order { reviser.put_back(number) }
  expect reviser.text() == text
}

test "a paragraph's second sentence begins it, if it's put back by itself" {
  left = "Article 1\n\nReports are public. Fees are due in March.\n"
  var reviser = Reviser.of(left, "Article 1\n\n{samples.rapports_publics}\n")
  for number in [2, 1] { reviser.delete(number) }
  reviser.put_back(2)
  expect reviser.text() == "Article 1\n\nFees are due in March.\n"
  reviser.put_back(1)
  expect reviser.text() == left
}

test "a sentence that's added in place of a deleted paragraph doesn't run into the heading" {
  var reviser = Reviser.of(
    "Article 1\n\nReports are public.\n\nArticle 2\n",
    "Article 1\n\nLes rapports sont publics.\n\nArticle 2\n",
  )
  reviser.delete(1)
  if each(false, true) { reviser.app.confirm() }
  reviser.enter(Draft { text: "Reports are secret.", addition: :sentence })
  expect reviser.text() == "Article 1\n\nReports are secret.\n\nArticle 2\n"
}

// A slow model of the layout. Each pairing has one left sentence, or none once its deletion is
// confirmed, and that belongs to one line and one paragraph for good.
data Row { line: Int, paragraph: Int }

fn Row.breaks_after(self, above: Row) -> Int {
  if @paragraph != above.paragraph { 2 } else if @line != above.line { 1 } else { 0 }
}

type BreakCount = Int where 0 <= it <= 2
type BreakCounts = List<BreakCount> where it.size <= 4
type Key = delete | put_back | retype | add | confirm | reopen
type Keys = List<(Key, u8)> where it.size <= 12

test "each sentence stays in its own line and paragraph, whatever is deleted or written around it" (
  counts: BreakCounts,
  keys: Keys,
) {
  var text = "Cod is fished.", rows: List<Row> = [Row { line: 0, paragraph: 0 }]
  for at, count in counts {
    text.add("{[" ", "\n", "\n\n"][count]}Cod{at} is fished.")
    rows.push(Row { line: rows[at].line + count, paragraph: rows[at].paragraph + count / 2 })
  }

  // An empty side can only go by its partner, so it may set a sentence off more than it needs to.
  var reviser = Reviser.of(text, text), has_guessed = false
  for (key, choice) in keys {
    at = Int(choice) % rows.size
    reviser.app.go_to_pairing(at)
    if key is :retype | :add and reviser.app.paired().pairings[at].left.is_empty() {
      has_guessed = true
    }

    match key {
      :delete => reviser.app.delete()
      :put_back => reviser.app.put_back()
      :retype => reviser.enter(Draft { text: "It is retyped." })
      :add => reviser.enter(Draft { text: "It is added.", addition: :sentence })
      :confirm => reviser.app.confirm()
      :reopen => reviser.reopen()
    }

    paired = reviser.app.paired()
    if paired.pairings.size > rows.size { rows.insert(at, rows[at]) }
    if paired.pairings.size < rows.size { _ = rows.remove(at) }

    (places, pieces) = (paired.places(:left), paired.pieces(:left))
    for n in 1..places.size {
      expected = rows[places[n].at].breaks_after(rows[places[n - 1].at])
      found = prose.line_breaks(pieces[n].space)
      expect found == expected or has_guessed and found > expected
    }
  }
}

test "a missing translation begins its paragraph if all before it there is missing too" {
  var reviser =
    Reviser.of("Article 1\n\nOne. Two.\n\nSix. Ten.\n", "Article 1\n\nUne. Due.\n\nSei. Dix.\n")
  for _ in 0..3 {
    reviser.delete(1)
    reviser.app.confirm()
  }

  expected = ["Two.\n\nTen.", "One. Two.\n\nTen.", "One. Two.\n\nSix. Ten."]
  for step, (at, text) in [(2, "Two."), (1, "One."), (3, "Six.")] {
    reviser.app.go_to_pairing(at)
    reviser.enter(Draft { text })
    expect reviser.text() == "Article 1\n\n{expected[step]}\n"
  }
}

test "a deleted sentence doesn't come back into a paragraph that was added beside it" {
  text = "Title\n\nOne. Two.\n\nSix.\n"
  (deleted, cursor, now, expected) = each(
    (2, 1, 3, "One.\n\nNew.\n\nTwo."),
    (2, 2, 2, "One. Two.\n\nNew."),
    (1, 1, 1, "One.\n\nNew.\n\nTwo."),
  )
  var reviser = Reviser.of(text, text)
  reviser.delete(deleted)
  reviser.go_to(cursor)
  reviser.enter(Draft { text: "New.", addition: :paragraph })
  reviser.put_back(now)
  expect reviser.text() == "Title\n\n{expected}\n\nSix.\n"
}

test "the blank lines that another program left outlast a neighbor's deletion, and its rewording" {
  text = "One.\n\nTwo.\n\nSix.\n"
  var reviser = Reviser.of(text, text)
  reviser.reopen("One.\n\n\n\nSix.\n")
  number = each(0, 2)
  reviser.write(number, each("", "\tTen.\t"))
  reviser.put_back(number)
  expect reviser.text() == "One.\n\n\n\nSix.\n"
  reviser.put_back(1)
  expect reviser.text() == text
}
