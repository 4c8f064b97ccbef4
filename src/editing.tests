import ./outside
import ./pairing { Pairing, Side }
import ./tests/samples { Scraps, english, french, left, outline, right, some_place, text_from }

test "an edit changes one sentence, and nothing else in either file" {
  var paired = Alignment.of(english, french)
  write(edit paired, left(4), "  A Party may leave. ")
  expect paired.text(:left)
    == english.replace("A Party may withdraw after 90 days.", "  A Party may leave. ")
  expect paired.text(:right) == french and paired.pairings[4].right[0].is_marked
}

test "sentences that are typed around the old one join its pairing" {
  var paired = Alignment.of(english, french)
  write(edit paired, left(5), "It pays. Its debts remain. It goes.")
  expect paired.pairings[5].left.map(sentence => sentence.is_changed()) == [true, false, true]
  expect paired.text(:left).ends_with("days. It pays. Its debts remain. It goes.\n")
}

test "a deleted sentence leaves its paragraph in place" {
  var paired = Alignment.of("\u{feff}One. Two.\n\nThree. Four.\n", "")
  delete(edit paired, left(0))
  write(edit paired, left(2), " ")
  expect paired.text(:left) == "\u{feff}Two.\n\nFour.\n"
}

test "an added sentence has no partner, unless it's put inside a pairing" {
  var paired = Alignment.of(english, french)
  expect add(edit paired, left(5), :paragraph, "Article 3") == left(6)
  expect add(edit paired, right(2), :sentence, "Oui.") == right(2, 1)
  expect outline(paired) == "1-1 1-1 1-3 1-1 1-1 1-1 1-0"
  expect paired.text(:left) == "{english}\nArticle 3\n"
  expect paired.text(:right) == french.replace("année.", "année. Oui.")
}

test "a translation takes its partner's place in the paragraph" {
  var paired = Alignment.of(
    "Title\n\nShips over 15 metres long and 300 tonnes in weight need a licence. It costs 27 francs.\n",
    "Titre\r\n\r\nIl coûte 27 francs.\r\n",
  )
  expect outline(paired) == "1-1 1-0 1-1"
  write(edit paired, right(1), "Il faut un permis.")
  expect paired.text(:right) == "Titre\r\n\r\nIl faut un permis. Il coûte 27 francs.\r\n"
  expect not paired.pairings[2].needs_review()
}

test "a text can be written from nothing" {
  var paired = Alignment.of("", "\u{feff}")
  _ = add(edit paired, left(0), :sentence, "One. Two.")
  write(edit paired, right(1), "二。")
  write(edit paired, right(0), "一。")
  _ = add(edit paired, right(1), :sentence, "三。")
  expect paired.text(:left) == "One. Two." and paired.text(:right) == "\u{feff}一。二。三。"
}

test "deleting a row leaves the empty columns of the rows around it" {
  var paired = Alignment.of("Cod\t\t\n\nHake\t1\n\tEel\t2\n", "")
  delete(edit paired, left(1))
  expect paired.text(:left) == "Cod\t\t\n\n\tEel\t2\n"
}

test "an added row doesn't take the empty columns of the one above" {
  var paired = Alignment.of("Title\nCod\t\t\nHake\n", "")
  _ = add(edit paired, left(1), :paragraph, "Eel")
  expect paired.text(:left) == "Title\nCod\t\t\nEel\nHake\n"
}

test "a cell that's deleted and written again is still in its column" {
  var paired = Alignment.of("One.\tTwo.\tSix.\n", "")
  delete(edit paired, left(1))
  write(edit paired, left(1), "Ten.")
  expect paired.text(:left) == "One.\tTen.\tSix.\n"
}

table Edge | text: Str {
  bare     | ""
  tabs     | "\t\t"
  spaces   | " \u{3000}"
}

data Row { indent: Edge, tail: Edge, is_set_off: Bool }

type Rows = List<Row> where 1 <= it.size <= 4
type RowChange = deleted | added_below | written_again | translated

test "adding or deleting a line leaves every other line as it was" (
  rows: Rows,
  choice: u8,
  change: RowChange,
  has_crlf: Bool,
  has_last_newline: Bool,
) {
  newline = if has_crlf { "\r\n" } else { "\n" }
  var lines = List<Text>(), text = "\u{feff}"
  for number, row in rows {
    if number > 0 {
      text.add(newline.repeat(if row.is_set_off { 2 } else { 1 }))
    }

    lines.push("{row.indent.text}Cod\tZone\t{number}{row.tail.text}")
    text.add(lines[number])
  }

  if has_last_newline { text.add(newline) }
  var paired = Alignment.of(text, text)
  at = Int(choice) % rows.size
  if change is :added_below {
    _ = add(edit paired, left(at), :paragraph, "Eel")
  } else {
    delete(edit paired, left(at))
    _ = lines.remove(at)
    if change is :translated { confirm(edit paired, at) }
    if change is not :deleted { write(edit paired, left(at), "Eel") }
  }

  after = paired.text(:left)
  expect after.starts_with("\u{feff}") and after.contains("Eel") == (change != :deleted)
  expect after.lines().filter(line => line.contains("Cod")).map(line => Text(line)) == lines
}

type Action = write | add(Addition) | delete | pin | confirm | break_up

data Step { action: Action, side: Side, choice: u8, typed: Scraps }

type Steps = List<Step> where it.size <= 6

fn without_spacing(text: Str) -> List<Char> {
  text.char_list().filter(char => not char.is_space() and char != '\u{feff}')
}

// What one text should say once `typed` is put after the sentence at `place`, or in its stead.
fn expected_text(paired: Alignment, place: Place, typed: Str, replaces: Bool) -> Text {
  var text = ""
  for at, pair in paired.pairings {
    own = pair.on(place.side)
    for index in 0..max(own.size, 1) {
      is_here = at == place.at and index == place.index
      if not (is_here and replaces) { text.add(own.get(index)?.text else "") }
      if is_here { text.add(typed) }
    }
  }

  text
}

test "an edit puts just what was typed at its place, and touches no pin and no other passage" (
  left_text: Scraps,
  right_text: Scraps,
  steps: Steps,
) {
  var paired = Alignment.of(text_from(left_text), text_from(right_text))
  for step in steps {
    place = some_place(paired, step.side, step.choice) else return
    before = copy paired
    typed = if step.action is :delete { "" } else { text_from(step.typed) }
    match step.action {
      :write => write(edit paired, place, typed)
      :add(kind) => _ = add(edit paired, place, kind, typed)
      :delete => delete(edit paired, place)
      :pin => paired.set_pin(place.at, true)
      :confirm => confirm(edit paired, place.at)
      :break_up => paired.break_up(place.at)
    }

    if step.action is :pin | :confirm | :break_up { continue }

    expect without_spacing(paired.text(step.side))
      == without_spacing(expected_text(before, place, typed, step.action is not :add(_)))

    // Any new pairings come straight after the one that was edited.
    new_count = paired.pairings.size - before.pairings.size
    for at, was in before.pairings {
      now = paired.pairings[if at > place.at { at + new_count } else { at }]
      expect now.is_pinned == was.is_pinned
      expect at == place.at or words_and_marks(now) == words_and_marks(was)
    }
  }
}

fn words_and_marks(pair: Pairing) -> List<(Text, Text?, Bool)> {
  (pair.left + pair.right).map(sentence => (sentence.text, sentence.agreed, sentence.is_marked))
}

test "a sentence that was deleted here or elsewhere is put back in its own paragraph" {
  var paired = Alignment.of(english, french)
  side = each(Side.all)
  place = paired.places(side)[each(0..6)]
  var deleted = copy paired
  delete(edit deleted, place)
  if each(false, true) {
    paired = deleted
  } else {
    expect outside.catch_up(edit paired, side, deleted.text(side)) == 1
  }

  put_back(edit paired, place)
  expect paired.text(:left) == english and paired.text(:right) == french
  expect paired.pairings == Alignment.of(english, french).pairings
}

test "a deleted sentence comes back whole, though typing it would divide it" {
  var paired = Alignment.of("Title\n\nIt covers: (a) ships; (b) boats", "")
  write(edit paired, left(1), "It covers:\n(a) ships;\n(b) boats")
  before = copy paired.pairings
  delete(edit paired, left(1))
  put_back(edit paired, left(1))
  expect paired.pairings == before
}

test "the first two sentences of a paragraph come back in it, latest deletion first" {
  text = "Title\n\nOne. Two. Six."
  var paired = Alignment.of(text, text)
  first = each(1, 2)
  for at in [first, 3 - first] { delete(edit paired, left(at)) }
  for at in [3 - first, first] { put_back(edit paired, left(at)) }
  expect paired.text(:left) == text
}

type Choices = List<u8> where it.size <= 3

test "retyping a deleted sentence sets it off as putting it back does" (
  left_text: Scraps,
  right_text: Scraps,
  deletions: Choices,
) {
  var paired = Alignment.of(text_from(left_text), text_from(right_text))
  places = deletions.filter_map(choice => some_place(paired, :left, choice))
  for place in places { delete(edit paired, place) }
  for place in places {
    wording = paired.sentence(place)?.earlier_wording() else continue
    if prose.split(wording).pieces.size > 1 { continue }

    var typed = copy paired
    write(edit typed, place, wording)
    put_back(edit paired, place)

    // Typing gives a line break the file's ending, and not the one that it had.
    expect paired.text(:left).replace("\r", "") == typed.text(:left).replace("\r", "")
  }
}

test "a first paragraph that's written again is set off as the old one was" {
  text = "One.\n\n\nTwo.\n"
  var paired = Alignment.of(text, text)
  delete(edit paired, left(0))
  confirm(edit paired, 0)
  write(edit paired, left(0), "One.")
  expect paired.text(:left) == text
}
