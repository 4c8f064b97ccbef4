// Works out which sentence of a text's earlier version became which of its later one. There are
// four passes, from the surest to a guess, and each only matches between what the earlier ones
// have.
//
// 1. `by_own_words` matches the sentences that don't repeat, even if they were renumbered. It has
//    to come first, since a renumbering leaves headings that look unchanged above other words.
// 2. `by_paragraph` keeps a repeated sentence with its paragraph, if that's unchanged.
// 3. `closest` matches the other unchanged sentences.
// 4. `by_likeness` matches the reworded ones.
//
// What's left over was deleted or added.
import diff
import ./numbering { unnumbered }
import ./prose
import ./sequences {
  Match, Part, closest, diffed, filled_in, repeats, runs_anywhere, runs_in_order,
}

// Returns the positions of each old sentence and of the new one that it became, in order.
pub fn successors(before: [Part], after: [Part]) -> List<Match> {
  sure = by_own_words(before, after)

  // This pass looks at the whole text, so any of its matches that cross a surer one are dropped.
  var found = (sure + by_paragraph(before, after).filter(each => fits(each, sure))).sorted()
  found = filled_in(owned_texts(before), owned_texts(after), found, closest)
  filled_in(before, after, found, by_likeness)
}

// Matches the sentences whose words each version has just once, whatever their numbers now are.
// Of those that have been moved past each other, whole paragraphs are kept first.
fn by_own_words(before: [Part], after: [Part]) -> List<Match> {
  (was, now) = (before.map(p => unnumbered(p.text)), after.map(p => unnumbered(p.text)))
  sole = once_in_each(was, now)
  runs = runs_anywhere(:paragraph, with_texts(before, was), with_texts(after, now))
    .map(run => run.filter(((i, _)) => sole.has(was[i])))
    .filter(run => not run.is_empty())
  starts = runs.map(run => run[0].0)
  paragraphs = diffed(starts.sorted(), starts).flat_map(((_, n)) => runs[n])
  found = filled_in(was, now, paragraphs, (a, b) => diffed_among(sole, a, b))
  with_own_numbers(full_sentences(before, was), full_sentences(after, now), found)
}

// Full sentences that differ in nothing but a number can still be told apart if they've kept it.
fn with_own_numbers(before: [Text], after: [Text], known: [Match]) -> List<Match> {
  sole = once_in_each(before, after)
  filled_in(before, after, known, (a, b) => diffed_among(sole, a, b))
}

// An unchanged paragraph keeps its own sentences, whatever has been repeated or moved around it.
fn by_paragraph(before: [Part], after: [Part]) -> List<Match> {
  (was, now) = (owned_texts(before), owned_texts(after))
  paragraphs = runs_in_order(:paragraph, before, after)
  by_all = filled_in(was, now, paragraphs.flat_map(run => run), closest)

  // If blank lines have been moved, a paragraph of only repeated sentences may be the wrong copy.
  repeated = repeats(was, now)
  sure = paragraphs.filter(run => run.any(((i, _)) => not repeated.has(was[i])))
  if sure.size == paragraphs.size { return by_all }

  by_sure = filled_in(was, now, sure.flat_map(run => run), closest)
  if by_sure.size > by_all.size { by_sure } else { by_all }
}

fn by_likeness(before: [Part], after: [Part]) -> List<Match> {
  diff.pair_lines(before, after, part => part.text).map(((i, j)) => (Int(i), Int(j)))
}

fn owned_texts(parts: [Part]) -> List<Text> { parts.map(part => Text(part.text)) }

fn with_texts(parts: [Part], texts: [Text]) -> List<Part> {
  List.filled_by(parts.size, at => Part { ..parts[at], text: texts[at] })
}

// The text of each part that ends with a stop and has several `words`, and "" for any other.
fn full_sentences(parts: [Part], words: [Text]) -> List<Text> {
  List.filled_by(parts.size, at => {
    is_full = words[at].has(' ') and prose.ends_with_stop(parts[at].text)
    Text(if is_full { parts[at].text } else { "" })
  })
}

fn once_in_each(before: [Text], after: [Text]) -> Set<Text> {
  (later, repeated) = (Set.of(after), repeats(before, after))
  Set.of(before.filter(text => text != "" and later.has(text) and not repeated.has(text)))
}

fn diffed_among(chosen: Set<Text>, before: [Text], after: [Text]) -> List<Match> {
  was = List.filled_by(before.size, i => Int(i)).filter(i => chosen.has(before[i]))
  now = List.filled_by(after.size, j => Int(j)).filter(j => chosen.has(after[j]))
  diffed(was.map(i => before[i]), now.map(j => after[j])).map(((m, n)) => (was[m], now[n]))
}

// Says whether a match lies between two of those that are known, in both versions.
fn fits(each: Match, known: [Match]) -> Bool {
  (i, j) = each
  known.partition_point(other => other.0 < i) == known.partition_point(other => other.1 <= j)
    and known.partition_point(other => other.0 <= i) == known.partition_point(other => other.1 < j)
}
