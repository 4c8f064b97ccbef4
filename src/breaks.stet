// Keeps a sentence's line breaks through an edit. The edit box shows CR LF as one break, and makes
// each break that's typed or pasted a bare LF. So the sentence's own breaks go in as CR LF,
// whatever the file has, and those that come out that way weren't touched.
import diff
import ./prose { Piece, Prose }

// `neighbors` is the last word of the line above and the first of the line below.
data Break { ending: Text, neighbors: Text, follows_stop: Bool }

// What the edit box starts with.
pub fn offered(sentence: Str) -> Text { prose.with_newlines(sentence, "\r\n") }

// Gives each break that `was` had its old bytes, and each new one `newline`.
pub fn with_endings(was: Str, typed: Str, newline: Str) -> Text {
  lines = typed.split('\n').list()
  var text = ""
  for at, origin in origins(was, typed) {
    text.add("{lines[at].trim_suffix("\r")}{origin?.ending else newline}")
  }

  text + lines[lines.size - 1]
}

// The sentences of `draft`, which is `typed` split up, but not divided at the breaks that `was`
// had, unless a stop has been put before one.
pub fn undivided(was: Str, typed: Str, draft: Prose) -> List<Piece> {
  all = origins(was, typed)
  var pieces = copy draft.pieces[..1]
  var passed = prose.line_breaks(draft.margins.opening) + prose.line_breaks(pieces[0].text)
  for piece in draft.pieces[1..] {
    gap = all[passed..passed + prose.line_breaks(piece.space)]
    passed += gap.size + prose.line_breaks(piece.text)

    edit last = pieces[pieces.size - 1]
    if gap is [some(first), ..]
        and gap.all(origin => origin is not none)
        and (first.follows_stop or not prose.ends_before(last.text, piece.text)) {
      last.text.add("{piece.space}{piece.text}")
    } else {
      pieces.push(piece)
    }
  }

  pieces
}

// For each break in `typed`, the one of `was` that it is, or none if it's new.
fn origins(was: Str, typed: Str) -> List<Break?> {
  (before, after) = (breaks_in(was), breaks_in(typed))
  untouched = List.filled_by(after.size, at => at).filter(at => after[at].ending == "\r\n")
  kept =
    Map.of_pairs(diff.pair_lines(before, untouched.map(at => after[at]), each => each.neighbors))

  var found: List<Break?> = List.filled(after.size, none), deleted = List<Break>()
  for at, own in before {
    if kept.get(at) is some(number) { found[untouched[number]] = own } else { deleted.push(own) }
  }

  // One that was deleted and typed again between the same words is the same break.
  for at, now in after {
    if found[at] is none and deleted.find_where(own => own.neighbors == now.neighbors) is some(i) {
      found[at] = deleted.remove(i)
    }
  }

  found
}

fn breaks_in(text: Str) -> List<Break> {
  lines = text.split('\n').list()
  List.filled_by(lines.size - 1, at => Break {
    ending: if lines[at].ends_with("\r") { "\r\n" } else { "\n" },
    neighbors: "{lines[at].words().last() else ""} {lines[at + 1].words().first() else ""}",
    follows_stop: prose.ends_with_stop(lines[at]),
  })
}
