// An edit can leave sentences that `split` would divide differently, as when one ends in "Annex A."
// or has no stop. When the file is read again, that mustn't be taken for a change to them.
import ./matching
import ./prose { Piece }

// Where the two ways of dividing a text differ: `split`'s sentences from `start` up to `end`, and
// how many signs are in each of the editor's sentences that cover the same words.
data Passage { start: Size, end: Size, lengths: List<Int> }

// Returns the `revised` sentences, divided as `own` is wherever the words are the same. `earlier`
// is how `split` divides the text that `own` makes up.
pub fn restored(own: [Text], earlier: [Piece], revised: [Piece]) -> List<Piece> {
  successor = Map.of_pairs(matching.unchanged(wordings(earlier), wordings(revised)))
  var pieces = List<Piece>(), done = 0
  for passage in differences(own, earlier) {
    size = passage.end - passage.start
    start = successor.get(passage.start) else continue
    if every n in 0..size { successor.get(passage.start + n) == start + n } {
      pieces.extend(revised[done..start])
      pieces += prose.recut(revised[start..start + size], passage.lengths)
      done = start + size
    }
  }

  pieces + revised[done..]
}

fn wordings(pieces: [Piece]) -> List<Text> { pieces.map(piece => prose.wording(piece.text)) }

fn differences(own: [Text], earlier: [Piece]) -> List<Passage> {
  lengths = own.map(text => prose.sign_count(text)).filter(length => length > 0)
  var found = List<Passage>(), start: Size = 0, first: Size = 0, next: Size = 0

  // How many signs the editor's sentences so far go beyond `split`'s.
  var ahead = 0
  for at, piece in earlier {
    ahead -= prose.sign_count(piece.text)
    while ahead < 0 and next < lengths.size {
      ahead += lengths[next]
      next += 1
    }

    if ahead != 0 { continue }
    if at > start or next > first + 1 {
      found.push(Passage { start, end: at + 1, lengths: lengths[first..next] })
    }

    (start, first) = (at + 1, next)
  }

  found
}
