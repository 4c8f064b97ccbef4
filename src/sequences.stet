// Ways to match two versions of a sequence. matching.stet uses them on sentences, and division.stet
// on words. They all match only what's exactly the same, and differ in which copy they choose:
//
// - `diffed` takes whichever a diff does.
// - `closest` takes the one that leaves the fewest items added or deleted.
// - `runs_in_order` matches whole paragraphs or periods, as `closest` does items.
// - `runs_anywhere` matches those even if they've been moved past each other.
import diff
import ./prose

// The position of an item in the earlier version, and in the later.
pub type Match = (Int, Int)

// A word or a sentence.
pub data Part { text: Str, starts_paragraph: Bool }

pub fn Part.of(space: Str, text: Str) -> Part {
  Part { text, starts_paragraph: prose.starts_paragraph(space) }
}

// The runs of parts that rewrapping leaves alone. A period ends at any stop, or with its paragraph.
pub type Unit = paragraph | period

// `starts` has the position of each run's first part, and then of the end.
data Runs { starts: List<Size>, texts: List<Text> }

// `best_matches` takes time and memory for each old item times each new one.
const max_comparisons = 1_000_000

// Adds the matches that `find` makes in each stretch between those that are known.
pub fn filled_in<T>(
  before: [T],
  after: [T],
  known: [Match],
  find: fn([T], [T]) -> List<Match>,
) -> List<Match> {
  var found = List<Match>(), from = (0, 0)
  for to in known + [(before.size, after.size)] {
    if from.0 < to.0 and from.1 < to.1 {
      for (i, j) in find(before[from.0..to.0], after[from.1..to.1]) {
        found.push((from.0 + i, from.1 + j))
      }
    }

    if to.0 < before.size { found.push(to) }
    from = (to.0 + 1, to.1 + 1)
  }

  found
}

pub fn texts(parts: [Part]) -> List<Str> { parts.map(part => part.text) }

// The matches of each run that's unchanged, in order.
pub fn runs_in_order(unit: Unit, before: [Part], after: [Part]) -> List<List<Match>> {
  (was, now) = (Runs.of(unit, before), Runs.of(unit, after))
  closest(was.texts, now.texts).map(((i, j)) => was.matches(i, now.starts[j]))
}

// The matches of each run of `after` that `before` has anywhere.
pub fn runs_anywhere(unit: Unit, before: [Part], after: [Part]) -> List<List<Match>> {
  (was, now) = (Runs.of(unit, before), Runs.of(unit, after))
  var numbers = Map<Text, Size>(), found = List<List<Match>>()
  for i, text in was.texts { numbers[text] = i }
  for j, text in now.texts {
    if numbers.get(text) is some(i) { found.push(was.matches(i, now.starts[j])) }
  }

  found
}

fn Runs.of(unit: Unit, parts: [Part]) -> Runs {
  var runs = Runs { starts: [], texts: [] }
  for at, part in parts {
    if at == 0
        or part.starts_paragraph
        or unit is :period and prose.ends_with_stop(parts[at - 1].text) {
      runs.starts.push(at)
      runs.texts.push("")
    }

    runs.texts[runs.texts.size - 1].add("{part.text}\n")
  }

  runs.starts.push(parts.size)
  runs
}

fn Runs.matches(self, number: Int, new_start: Int) -> List<Match> {
  List.filled_by(@starts[number + 1] - @starts[number], n => (@starts[number] + n, new_start + n))
}

pub fn diffed<T: Key>(before: [T], after: [T]) -> List<Match> {
  diff.items(before, after).filter_map(change => {
    :same(i, j) = change else return none
    (Int(i), Int(j))
  })
}

// A diff may match a repeated item with any of its copies, so those are matched again, between the
// ones that don't repeat.
pub fn closest(before: [Text], after: [Text]) -> List<Match> {
  repeated = repeats(before, after)
  var found = List<Match>(), doubtful = List<Match>(), from = (0, 0)
  for to in diffed(before, after) + [(before.size, after.size)] {
    if to.0 < before.size and repeated.has(before[to.0]) {
      doubtful.push(to)
      continue
    }

    (was, now) = (before[from.0..to.0], after[from.1..to.1])
    if not doubtful.is_empty() and was.size * now.size <= max_comparisons {
      doubtful = best_matches(was, now).map(((i, j)) => (from.0 + i, from.1 + j))
    }

    found += replace(edit doubtful, [])
    if to.0 < before.size { found.push(to) }
    from = (to.0 + 1, to.1 + 1)
  }

  found
}

// The items that either version has more than once.
pub fn repeats(before: [Text], after: [Text]) -> Set<Text> {
  repeats_in(before).union(repeats_in(after))
}

fn repeats_in(items: [Text]) -> Set<Text> {
  var seen = Set<Text>(), repeated = Set<Text>()
  for item in items {
    if seen.has(item) { repeated.add(item) } else { seen.add(item) }
  }

  repeated
}

// Matches as many equal items as it can. Of the ways to do that, it takes one in which the most
// others were reworded where they stand, and so the fewest were added or deleted.
fn best_matches(before: [Text], after: [Text]) -> List<Match> {
  // scores[i][j] counts the equal and the reworded items of before[i..] and after[j..].
  var scores = List.filled(before.size + 1, List.filled(after.size + 1, (0, 0)))
  for i in reverse 0..before.size {
    for j in reverse 0..after.size {
      (equal, reworded) = scores[i + 1][j + 1]
      in_place = if before[i] == after[j] { (equal + 1, reworded) } else { (equal, reworded + 1) }
      scores[i][j] = max(in_place, max(scores[i + 1][j], scores[i][j + 1]))
    }
  }

  var found = List<Match>(), i = 0, j = 0
  while i < before.size and j < after.size {
    if before[i] == after[j] {
      found.push((i, j))
      (i, j) = (i + 1, j + 1)
    } else if scores[i][j] == scores[i + 1][j] {
      i += 1
    } else if scores[i][j] == scores[i][j + 1] {
      j += 1
    } else {
      (i, j) = (i + 1, j + 1)
    }
  }

  found
}
