// Where `split` divides a text depends on its spacing, and an edit can leave sentences that it
// would divide differently, as when one ends in "Annex A." When the file is read again, neither
// must be taken for a change. A position here counts the bytes of a text's signs, leaving out its
// spacing.
import unicode
import ./prose { Piece }
import ./sequences { Part, Unit, diffed, filled_in, runs_anywhere, runs_in_order, texts }

// One version of a text. `starts` has the position of each word, and then of the end.
data Version { words: List<Part>, starts: List<Size>, signs: Text }

fn Version.of(text: Str) -> Version {
  var version = Version { words: [], starts: [0], signs: "" }
  for (space, word) in prose.spaced_words(text) {
    version.words.push(Part.of(space, word))
    version.signs.add(word)
    version.starts.push(version.signs.size)
  }

  version
}

// Returns the `revised` sentences, divided as `own` is wherever the words are the same.
pub fn restored(own: [Piece], revised: [Piece]) -> List<Piece> {
  (earlier, later) = (text_of(own), text_of(revised))
  (was, now) = (Version.of(earlier), Version.of(later))
  sources = sources_of(was.words, now.words)
  own_cuts = prose.cuts(own)
  var cuts = Set.of(prose.cuts(revised))
  for j, source in sources {
    if cuts.has(now.starts[j]) and was_within_sentence(was, own_cuts, now, sources, j) {
      _ = cuts.swap_remove(now.starts[j])
    }

    // Two sentences that now run together are only parted if both are whole. Otherwise words that
    // were added to one could pass for a new sentence, and its partner would get no mark.
    i = source else continue
    shift = now.starts[j] - was.starts[i]
    var k = max(own_cuts.partition_point(cut => cut < was.starts[i]), 1)
    while own_cuts[k] < was.starts[i + 1] {
      (from, to) = (own_cuts[k - 1], own_cuts[k + 1])
      if now.signs.bytes.slice(from + shift, to + shift) == was.signs.bytes[from..to] {
        cuts.add(own_cuts[k] + shift)
      }

      k += 1
    }
  }

  prose.recut(revised, cuts.keys().sorted())
}

// Damaged pairings may have signs between their sentences, which would throw the positions off.
fn text_of(pieces: [Piece]) -> Text {
  var text = ""
  for piece in pieces {
    if prose.has_words(piece.space) { text.add(" ") } else { text.add(piece.space) }
    text.add(piece.text)
  }

  text
}

// Says whether word `j` and the one before it used to be neighbors in one sentence.
fn was_within_sentence(
  was: Version,
  own_cuts: [Size],
  now: Version,
  sources: [Int?],
  j: Size,
) -> Bool {
  if j == 0 { return false }

  // Either word's source may be the wrong copy of it, so both have their say.
  gaps = [sources[j], sources[j - 1].map(i => i + 1)].filter_map(i => i)
  gaps.all(i => own_cuts[own_cuts.partition_point(cut => cut < was.starts[i])] != was.starts[i])
    and gaps.any(i => every n in 0..2 {
      is_same_but_for_figure(was.words[i - n].text, now.words[j - n].text)
    })
}

// A new figure has to stay in its sentence, or it wouldn't be compared with its partner's.
fn is_same_but_for_figure(a: Str, b: Str) -> Bool { around_figure(a) == around_figure(b) }

// What a word has before its first digit and after its last. With no digit, there's just the word.
fn around_figure(word: Str) -> (Str, Str?) {
  (before, rest) = unicode.split_prefix_where(word, char => not unicode.is_digit(char))
  if rest.is_empty() { return (word, none) }
  (before, unicode.split_suffix_where(rest, char => not unicode.is_digit(char)).1)
}

// For each word of `after`, the position in `before` that it came from. Whole paragraphs are
// matched first, then what lies between two stops, and then single words.
fn sources_of(before: [Part], after: [Part]) -> List<Int?> {
  if texts(before) == texts(after) { return List.filled_by(after.size, at => some(Int(at))) }

  paragraphs = runs_in_order(:paragraph, before, after).flat_map(run => run)
  found = filled_in(before, after, paragraphs, (was, now) => {
    periods = runs_in_order(:period, was, now).flat_map(run => run)
    filled_in(was, now, periods, (a, b) => diffed(texts(a), texts(b)))
  })

  var sources: List<Int?> = List.filled(after.size, none)
  for (i, j) in found { sources[j] = i }
  widen(edit sources, before, after)

  // What has only been moved keeps its division too.
  for unit in Unit.all {
    for run in runs_anywhere(unit, before, after) {
      if run.any(((_, j)) => sources[j] is none) {
        for (i, j) in run { sources[j] = i }
      }
    }
  }

  sources
}

// A diff may give a sentence's first or last words to a new neighbor that has them too.
fn widen(edit sources: List<Int?>, before: [Part], after: [Part]) {
  for j in reverse 1..after.size {
    if sources[j - 1] is none
        and sources[j] is some(i)
        and before.get(i - 1)?.text == after[j - 1].text {
      sources[j - 1] = i - 1
    }
  }

  for j in 1..after.size {
    if sources[j] is none
        and sources[j - 1] is some(i)
        and before.get(i + 1)?.text == after[j].text {
      sources[j] = i + 1
    }
  }
}
