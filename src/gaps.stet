// The spacing between a text's sentences, leaving out deleted ones. Gap n comes after n sentences,
// so the first and the last are the text's margins.
import unicode
import ./alignment { Alignment, Place }
import ./marks { has_same_reviews, is_edit }
import ./pairing { Side }
import ./prose { Margins, Piece }
import ./undoing { is_respaced }

// The number of the gap that comes before this place.
pub fn before(paired: Alignment, place: Place) -> Size {
  paired.places(place.side).count(other => other.is_before(place))
}

pub fn get(paired: Alignment, side: Side, number: Size) -> Text {
  if number == 0 { return paired.margins(side).opening }
  place = paired.places(side).get(number) else return paired.margins(side).ending
  paired.sentence(place)?.space else panic("`places` lists sentences")
}

pub fn set(edit paired: Alignment, side: Side, number: Size, space: Str) {
  claim is_edit(old paired, paired, side) and has_same_reviews(old paired, paired)
  claim is_respaced(old paired, paired)

  margins = paired.margins(side)
  if number == 0 {
    return paired.set_margins(side, Margins { ..margins, opening: space })
  }

  place = paired.places(side).get(number)
    else return paired.set_margins(side, Margins { ..margins, ending: space })
  sentence = paired.sentence(place) else panic("`places` lists sentences")
  paired.respace(place, Piece { space, text: sentence.text })
}

// Says whether two sentences would run together without this gap.
pub fn is_needed(paired: Alignment, side: Side, number: Size) -> Bool {
  pieces = paired.pieces(side)
  0 < number < pieces.size and not pieces[number - 1].text.chars.any(prose.is_wide_stop)
}

// Makes a change that adds or deletes sentences between two gaps. A gap with a line break holds the
// spacing that ends one line and begins the next, and this keeps each with its own line.
pub fn keeping_lines(
  edit paired: Alignment,
  side: Side,
  first: Size,
  last: Size,
  change: fn(edit Alignment),
) {
  (top, bottom) = (line_gap(paired, side, first), line_gap(paired, side, last))
  later_count = paired.places(side).size - last
  change(edit paired)
  new_last = paired.places(side).size - later_count

  if first > 0 and top is some(was) and line_gap(paired, side, first) is some(now) {
    // A new line doesn't end as the one above it does.
    if line_gap(paired, side, new_last) is some(below) {
      set(edit paired, side, new_last, cut_tail(below).1)
    }

    set(edit paired, side, first, "{cut_tail(was).0}{cut_tail(now).1}")
  }

  if later_count > 0 and bottom is some(was) and line_gap(paired, side, new_last) is some(now) {
    set(edit paired, side, new_last, "{cut_indent(now).0}{cut_indent(was).1}")
  }
}

// Returns none for a gap in the middle of a line.
fn line_gap(paired: Alignment, side: Side, number: Size) -> Text? {
  gap = get(paired, side, number)
  is_margin = number == 0 or number == paired.places(side).size
  if is_margin or prose.line_breaks(gap) > 0 { gap } else { none }
}

// The spacing that ends the line above, and the rest.
pub fn cut_tail(gap: Str) -> (Str, Str) {
  unicode.split_prefix_where(gap, char => char is not '\r' | '\n')
}

// The rest, with any byte order mark, and the spacing that begins the line below.
pub fn cut_indent(gap: Str) -> (Str, Str) {
  unicode.split_suffix_where(gap, char => char is not '\n' | '\u{feff}')
}
