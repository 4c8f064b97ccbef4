// Which passages still need a reviser, and the list of them that's saved with the texts.
import ./alignment { Alignment }
import ./headings { Heading }
import ./pairing { Pairing, Sentence, Side }
import ./prose

// A pin says that a sentence is meant to stand alone, but it never excuses a review or a figure.
pub fn is_outstanding(pair: Pairing) -> Bool {
  pair.needs_review()
    or pair.has_figures_to_settle()
    or (pair.left.is_empty() or pair.right.is_empty()) and not pair.is_pinned
}

// What the screen and the list say about a pairing's figures, unless they agree.
pub fn figures_line(pair: Pairing) -> Text? {
  if not pair.tally.differs() { return none }

  verdict = if pair.is_accepted { "accepted" } else { "differ" }
  "Figures {verdict}: {unmatched_text(pair, :left)} | {unmatched_text(pair, :right)}"
}

fn unmatched_text(pair: Pairing, side: Side) -> Text {
  written = pair.unmatched(side).flat_map(found => found.map(figure => figure.written))
  if written.is_empty() { "(none)" } else { written.join("; ") }
}

// The positions of the outstanding pairings, in order.
pub fn positions(paired: Alignment) -> List<Size> {
  claim every at in result { at < paired.pairings.size }

  // No marked or changed sentence is left off, and nor is one that has no partner and no pin,
  // or a pairing whose figures differ and haven't been accepted.
  claim every at, pair in paired.pairings {
    result.has(at)
      == ((pair.left + pair.right).any(
        sentence => sentence.is_marked or sentence.agreed is not none
      )
        or min(pair.left.size, pair.right.size) == 0 and not pair.is_pinned
        or pair.tally.left != pair.tally.right and not pair.is_accepted)
  }

  var found = List<Size>()
  for at, pair in paired.pairings {
    if is_outstanding(pair) { found.push(at) }
  }

  found
}

pub fn report(paired: Alignment, file_names: (Text, Text)) -> Text {
  // The list has the words of every sentence of every outstanding passage.
  claim every at in positions(paired) {
    shows(result, paired.pairings[at].left) and shows(result, paired.pairings[at].right)
  }

  listed = positions(paired)
  index = Index {
    file_names,
    lines: (line_numbers(paired, :left), line_numbers(paired, :right)),
    headings: headings_of(paired),
  }

  var text = "Outstanding passages in {file_names.0} and {file_names.1}: {listed.size}\n"
  for number, at in listed {
    invariant every done in listed[..number] {
      shows(text, paired.pairings[done].left) and shows(text, paired.pairings[done].right)
    }

    text.add(passage(number + 1, paired.pairings[at], at, index))
  }

  text + accepted_passages(paired, index)
}

// Where each pairing is to be found.
data Index { file_names: (Text, Text), lines: (List<Int>, List<Int>), headings: List<Text> }

fn accepted_passages(paired: Alignment, index: Index) -> Text {
  var text = "", count = 0
  for at, pair in paired.pairings {
    if not pair.is_accepted { continue }
    count += 1
    text.add(passage(count, pair, at, index))
  }

  if count == 0 { "" } else { "\nAccepted differences in figures: {count}\n{text}" }
}

fn passage(number: Int, pair: Pairing, at: Size, index: Index) -> Text {
  claim shows(result, pair.left) and shows(result, pair.right)

  under = if index.headings[at].is_empty() { "" } else { ", in {index.headings[at]}" }
  var text = "\n{number}. {reason(pair)}{under}\n"
  text.add("  {index.file_names.0}:{index.lines.0[at]}\n{quoted(pair.left)}")
  text.add("  {index.file_names.1}:{index.lines.1[at]}\n{quoted(pair.right)}")
  if figures_line(pair) is some(line) { text.add("  {line}\n") }
  text
}

fn reason(pair: Pairing) -> Str {
  if pair.needs_review() { return "To review" }
  if pair.is_accepted { return "Accepted" }
  if pair.tally.differs() { "Different figures" } else { "No partner" }
}

// A deleted sentence is shown by what it used to say.
spec fn shows(text: [u8], sentences: [Sentence]) -> Bool {
  every sentence in sentences {
    text.contains(
      prose.wording(if sentence.text == "" { sentence.agreed else "" } else { sentence.text })
    )
  }
}

fn quoted(sentences: [Sentence]) -> Text {
  claim shows(result, sentences)

  if sentences.is_empty() { return "    (nothing)\n" }

  var text = ""
  for sentence in sentences { text.add(entry(sentence)) }

  text
}

fn entry(sentence: Sentence) -> Text {
  claim shows(result, [sentence])

  now = prose.wording(sentence.text)
  match sentence.agreed {
    none if sentence.is_marked => "    Review:  {now}\n"
    none => "    Text:    {now}\n"
    some(was) if sentence.is_deleted() => "    Deleted: {prose.wording(was)}\n"
    some(was) if was.is_empty() => "    Added:   {now}\n"
    some(was) => "    Changed: {now}\n    Was:     {prose.wording(was)}\n"
  }
}

// The line of the file where each pairing starts, or else where the sentence before it ends.
fn line_numbers(paired: Alignment, side: Side) -> List<Int> {
  var numbers = List<Int>(), line = 1 + prose.line_breaks(paired.margins(side).opening)
  var has_begun = false
  for pair in paired.pairings {
    var start: Int? = none
    for sentence in pair.on(side) {
      if sentence.is_deleted() { continue }
      if has_begun { line += prose.line_breaks(sentence.space) }
      (start, has_begun) = (start else line, true)
      line += prose.line_breaks(sentence.text)
    }

    numbers.push(start else line)
  }

  numbers
}

// The heading that each pairing comes under, from the left text where it has one.
fn headings_of(paired: Alignment) -> List<Text> {
  var all = List<Text>(), current = ""
  for pair in paired.pairings {
    for sentence in pair.right + pair.left {
      if sentence.starts_line() and Heading.of(sentence.text) is not none {
        current = prose.wording(sentence.text)
      }
    }

    all.push(current)
  }

  all
}
