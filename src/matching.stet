// Works out which sentence of a text's earlier version became which of its later one.
import diff

// The position of a sentence in the earlier version, and in the later.
type Match = (Int, Int)

// `best_matches` takes time and memory for each old sentence times each new one.
const max_comparisons = 1_000_000

// Returns the positions of each old sentence and of the new one that it became, in order.
pub fn successors(before: [Text], after: [Text]) -> List<Match> {
  var found = List<Match>(), from = (0, 0)
  for to in unchanged(before, after) + [(before.size, after.size)] {
    for (i, j) in diff.pair_lines(before[from.0..to.0], after[from.1..to.1], text => text) {
      found.push((from.0 + i, from.1 + j))
    }

    if to.0 < before.size { found.push(to) }
    from = (to.0 + 1, to.1 + 1)
  }

  found
}

// The same, for just the sentences that still have their words. A diff may match a repeated
// sentence with any of its copies, so those are matched again, between the ones that don't repeat.
pub fn unchanged(before: [Text], after: [Text]) -> List<Match> {
  repeated = repeats(before).union(repeats(after))
  proposed = diff.items(before, after).filter_map(change => {
    :same(i, j) = change else return none
    (Int(i), Int(j))
  })

  var found = List<Match>(), doubtful = List<Match>(), from = (0, 0)
  for to in proposed + [(before.size, after.size)] {
    if to.0 < before.size and repeated.has(before[to.0]) {
      doubtful.push(to)
      continue
    }

    (was, now) = (before[from.0..to.0], after[from.1..to.1])
    if not doubtful.is_empty() and was.size * now.size <= max_comparisons {
      doubtful = best_matches(was, now).map(((i, j)) => (from.0 + i, from.1 + j))
    }

    found += replace(edit doubtful, [])
    if to.0 < before.size { found.push(to) }
    from = (to.0 + 1, to.1 + 1)
  }

  found
}

fn repeats(sentences: [Text]) -> Set<Text> {
  var seen = Set<Text>(), repeated = Set<Text>()
  for sentence in sentences {
    if seen.has(sentence) { repeated.add(sentence) } else { seen.add(sentence) }
  }

  repeated
}

// Matches as many equal sentences as it can. Of the ways to do that, it takes one in which the most
// others were reworded where they stand, and so the fewest were added or deleted.
fn best_matches(before: [Text], after: [Text]) -> List<Match> {
  // scores[i][j] counts the equal and the reworded sentences of before[i..] and after[j..].
  var scores = List.filled(before.size + 1, List.filled(after.size + 1, (0, 0)))
  for i in reverse 0..before.size {
    for j in reverse 0..after.size {
      (equal, reworded) = scores[i + 1][j + 1]
      in_place = if before[i] == after[j] { (equal + 1, reworded) } else { (equal, reworded + 1) }
      scores[i][j] = max(in_place, max(scores[i + 1][j], scores[i][j + 1]))
    }
  }

  var found = List<Match>(), i = 0, j = 0
  while i < before.size and j < after.size {
    if before[i] == after[j] {
      found.push((i, j))
      (i, j) = (i + 1, j + 1)
    } else if scores[i][j] == scores[i + 1][j] {
      i += 1
    } else if scores[i][j] == scores[i][j + 1] {
      j += 1
    } else {
      (i, j) = (i + 1, j + 1)
    }
  }

  found
}
