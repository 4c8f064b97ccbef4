// Works out which sentence of a text's earlier version became which of its later one.
import diff
import ./numbering { unnumbered }
import ./prose

// The position of a sentence in the earlier version, and in the later.
pub type Match = (Int, Int)

// A word or a sentence.
pub data Part { text: Str, starts_paragraph: Bool }

pub fn Part.of(space: Str, text: Str) -> Part {
  Part { text, starts_paragraph: prose.starts_paragraph(space) }
}

// The runs of parts that rewrapping leaves alone. A period ends at any stop, or with its paragraph.
pub type Unit = paragraph | period

// `starts` has the position of each run's first part, and then of the end.
data Runs { starts: List<Size>, texts: List<Text> }

// `best_matches` takes time and memory for each old sentence times each new one.
const max_comparisons = 1_000_000

// Returns the positions of each old sentence and of the new one that it became, in order.
pub fn successors(before: [Part], after: [Part]) -> List<Match> {
  // A renumbering leaves headings that look unchanged above other words, so the words come first.
  sure = by_own_words(before, after)
  known = (sure + unchanged_by_paragraph(before, after).filter(each => fits(each, sure))).sorted()
  (was, now) = (before.map(part => Text(part.text)), after.map(part => Text(part.text)))
  filled_in(before, after, filled_in(was, now, known, unchanged), (a, b) => {
    diff.pair_lines(a, b, part => part.text).map(((i, j)) => (Int(i), Int(j)))
  })
}

// Matches the sentences whose words each version has just once, whatever their numbers now are. Of
// those that have been moved past each other, whole paragraphs are kept first.
fn by_own_words(before: [Part], after: [Part]) -> List<Match> {
  (was, now) = (before.map(p => unnumbered(p.text)), after.map(p => unnumbered(p.text)))
  sole = once_in_each(was, now)
  runs = copies(:paragraph, reworded(before, was), reworded(after, now))
    .map(run => run.filter(((i, _)) => sole.has(was[i])))
    .filter(run => not run.is_empty())
  starts = runs.map(run => run[0].0)
  paragraphs = equal(starts.sorted(), starts).flat_map(((_, n)) => runs[n])
  found = filled_in(was, now, paragraphs, (a, b) => equal_among(sole, a, b))

  // Full sentences that differ in nothing but a number can still be told apart if they've kept it.
  (full_was, full_now) = (full_sentences(before, was), full_sentences(after, now))
  unique = once_in_each(full_was, full_now)
  filled_in(full_was, full_now, found, (a, b) => equal_among(unique, a, b))
}

fn reworded(parts: [Part], words: [Text]) -> List<Part> {
  List.filled_by(parts.size, at => Part { ..parts[at], text: words[at] })
}

// The text of each part that ends with a stop and has several `words`, and "" for any other.
fn full_sentences(parts: [Part], words: [Text]) -> List<Text> {
  List.filled_by(parts.size, at => {
    is_full = words[at].has(' ') and prose.ends_with_stop(parts[at].text)
    Text(if is_full { parts[at].text } else { "" })
  })
}

fn once_in_each(before: [Text], after: [Text]) -> Set<Text> {
  (later, repeated) = (Set.of(after), repeats(before).union(repeats(after)))
  Set.of(before.filter(text => text != "" and later.has(text) and not repeated.has(text)))
}

fn equal_among(chosen: Set<Text>, before: [Text], after: [Text]) -> List<Match> {
  was = List.filled_by(before.size, i => Int(i)).filter(i => chosen.has(before[i]))
  now = List.filled_by(after.size, j => Int(j)).filter(j => chosen.has(after[j]))
  equal(was.map(i => before[i]), now.map(j => after[j])).map(((m, n)) => (was[m], now[n]))
}

// Says whether a match lies between two of those that are known, in both versions.
fn fits(each: Match, known: [Match]) -> Bool {
  (i, j) = each
  known.partition_point(other => other.0 < i) == known.partition_point(other => other.1 <= j)
    and known.partition_point(other => other.0 <= i) == known.partition_point(other => other.1 < j)
}

// An unchanged paragraph keeps its own sentences, whatever has been repeated or moved around it.
fn unchanged_by_paragraph(before: [Part], after: [Part]) -> List<Match> {
  (was, now) = (before.map(part => Text(part.text)), after.map(part => Text(part.text)))
  paragraphs = whole(:paragraph, before, after)
  by_all = filled_in(was, now, paragraphs.flat_map(run => run), unchanged)

  // If blank lines have been moved, a paragraph of only repeated sentences may be the wrong copy.
  repeated = repeats(was).union(repeats(now))
  sure = paragraphs.filter(run => run.any(((i, _)) => not repeated.has(was[i])))
  if sure.size == paragraphs.size { return by_all }

  by_sure = filled_in(was, now, sure.flat_map(run => run), unchanged)
  if by_sure.size > by_all.size { by_sure } else { by_all }
}

// Adds the matches that `find` makes in each stretch between those that are known.
pub fn filled_in<T>(
  before: [T],
  after: [T],
  known: [Match],
  find: fn([T], [T]) -> List<Match>,
) -> List<Match> {
  var found = List<Match>(), from = (0, 0)
  for to in known + [(before.size, after.size)] {
    if from.0 < to.0 and from.1 < to.1 {
      for (i, j) in find(before[from.0..to.0], after[from.1..to.1]) {
        found.push((from.0 + i, from.1 + j))
      }
    }

    if to.0 < before.size { found.push(to) }
    from = (to.0 + 1, to.1 + 1)
  }

  found
}

pub fn texts(parts: [Part]) -> List<Str> { parts.map(part => part.text) }

// The matches of each run that's unchanged, in order.
pub fn whole(unit: Unit, before: [Part], after: [Part]) -> List<List<Match>> {
  (was, now) = (Runs.of(unit, before), Runs.of(unit, after))
  unchanged(was.texts, now.texts).map(((i, j)) => was.matches(i, now.starts[j]))
}

// The matches of each run of `after` that `before` has anywhere.
pub fn copies(unit: Unit, before: [Part], after: [Part]) -> List<List<Match>> {
  (was, now) = (Runs.of(unit, before), Runs.of(unit, after))
  var numbers = Map<Text, Size>(), found = List<List<Match>>()
  for i, text in was.texts { numbers[text] = i }
  for j, text in now.texts {
    if numbers.get(text) is some(i) { found.push(was.matches(i, now.starts[j])) }
  }

  found
}

fn Runs.of(unit: Unit, parts: [Part]) -> Runs {
  var runs = Runs { starts: [], texts: [] }
  for at, part in parts {
    if at == 0
        or part.starts_paragraph
        or unit is :period and prose.ends_with_stop(parts[at - 1].text) {
      runs.starts.push(at)
      runs.texts.push("")
    }

    runs.texts[runs.texts.size - 1].add("{part.text}\n")
  }

  runs.starts.push(parts.size)
  runs
}

fn Runs.matches(self, number: Int, new_start: Int) -> List<Match> {
  List.filled_by(@starts[number + 1] - @starts[number], n => (@starts[number] + n, new_start + n))
}

pub fn equal<T: Key>(before: [T], after: [T]) -> List<Match> {
  diff.items(before, after).filter_map(change => {
    :same(i, j) = change else return none
    (Int(i), Int(j))
  })
}

// Matches just the sentences that still have their words. A diff may match a repeated
// sentence with any of its copies, so those are matched again, between the ones that don't repeat.
fn unchanged(before: [Text], after: [Text]) -> List<Match> {
  repeated = repeats(before).union(repeats(after))
  var found = List<Match>(), doubtful = List<Match>(), from = (0, 0)
  for to in equal(before, after) + [(before.size, after.size)] {
    if to.0 < before.size and repeated.has(before[to.0]) {
      doubtful.push(to)
      continue
    }

    (was, now) = (before[from.0..to.0], after[from.1..to.1])
    if not doubtful.is_empty() and was.size * now.size <= max_comparisons {
      doubtful = best_matches(was, now).map(((i, j)) => (from.0 + i, from.1 + j))
    }

    found += replace(edit doubtful, [])
    if to.0 < before.size { found.push(to) }
    from = (to.0 + 1, to.1 + 1)
  }

  found
}

fn repeats(sentences: [Text]) -> Set<Text> {
  var seen = Set<Text>(), repeated = Set<Text>()
  for sentence in sentences {
    if seen.has(sentence) { repeated.add(sentence) } else { seen.add(sentence) }
  }

  repeated
}

// Matches as many equal sentences as it can. Of the ways to do that, it takes one in which the most
// others were reworded where they stand, and so the fewest were added or deleted.
fn best_matches(before: [Text], after: [Text]) -> List<Match> {
  // scores[i][j] counts the equal and the reworded sentences of before[i..] and after[j..].
  var scores = List.filled(before.size + 1, List.filled(after.size + 1, (0, 0)))
  for i in reverse 0..before.size {
    for j in reverse 0..after.size {
      (equal, reworded) = scores[i + 1][j + 1]
      in_place = if before[i] == after[j] { (equal + 1, reworded) } else { (equal, reworded + 1) }
      scores[i][j] = max(in_place, max(scores[i + 1][j], scores[i][j + 1]))
    }
  }

  var found = List<Match>(), i = 0, j = 0
  while i < before.size and j < after.size {
    if before[i] == after[j] {
      found.push((i, j))
      (i, j) = (i + 1, j + 1)
    } else if scores[i][j] == scores[i + 1][j] {
      i += 1
    } else if scores[i][j] == scores[i][j + 1] {
      j += 1
    } else {
      (i, j) = (i + 1, j + 1)
    }
  }

  found
}
