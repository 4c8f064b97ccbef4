// Spacing that has a line break is in three parts: the tail that ends the line above, the breaks,
// and the indent that begins the line below. These keep each tail and indent with its own line.
import unicode
import ../prose { line_breaks }

// The tail, and the rest.
pub fn cut_tail(space: Str) -> (Str, Str) {
  unicode.split_prefix_where(space, char => char is not '\r' | '\n')
}

// The rest, with any byte order mark, and the indent.
pub fn cut_indent(space: Str) -> (Str, Str) {
  unicode.split_suffix_where(space, char => char is not '\n' | '\u{feff}')
}

pub fn with_tail(space: Str, model: Str) -> Text { "{cut_tail(model).0}{cut_tail(space).1}" }

pub fn with_indent(space: Str, model: Str) -> Text { "{cut_indent(space).0}{cut_indent(model).1}" }

// What's left of the spacing on the two sides of a sentence once that's gone.
pub fn merged(before: Str, after: Str) -> Text {
  if line_breaks(before) == 0 { return after }
  if line_breaks(after) == 0 { return before }

  wider = if line_breaks(before) > line_breaks(after) { before } else { after }
  with_indent(with_tail(wider, before), after)
}

// Gives `space` the line breaks of `model`, if that has more.
pub fn widened(space: Str, model: Str) -> Text {
  if line_breaks(model) <= line_breaks(space) { return space }
  if line_breaks(space) == 0 { return cut_tail(model).1 }
  with_indent(with_tail(model, space), space)
}

// The one that has fewer line breaks, or else the first.
pub fn narrower(a: Str, b: Str) -> Text {
  if line_breaks(b) < line_breaks(a) { b } else { a }
}

pub fn within_paragraph(sentence: Str) -> Text {
  if sentence.chars.any(prose.is_wide_stop) { "" } else { " " }
}
