// Spacing that has a line break is in three parts: the tail that ends the line above, the breaks,
// and the indent that begins the line below. These keep each tail and indent with its own line.
import unicode
import ../prose { line_breaks, starts_line }

// The tail, and the rest.
pub fn cut_tail(space: Str) -> (Str, Str) {
  unicode.split_prefix_where(space, char => char is not '\r' | '\n')
}

// The rest, with any byte order mark, and the indent.
pub fn cut_indent(space: Str) -> (Str, Str) {
  unicode.split_suffix_where(space, char => char is not '\n' | '\u{feff}')
}

pub fn with_tail(space: Str, model: Str) -> Text { "{cut_tail(model).0}{cut_tail(space).1}" }

pub fn with_indent(space: Str, model: Str) -> Text { "{cut_indent(space).0}{cut_indent(model).1}" }

// One end of a sentence. The spacing before it is at its opening, and that after it at its ending.
pub type End = opening | ending

pub fn End.other(self) -> End {
  if self is :opening { :ending } else { :opening }
}

// As much of the spacing at this end as is on the sentence's own line, which is its indent or its
// tail.
pub fn End.on_line(self, space: Str) -> Text {
  if self is :opening { cut_indent(space).1 } else { cut_tail(space).0 }
}

pub fn End.off_line(self, space: Str) -> Text {
  if self is :opening { cut_indent(space).0 } else { cut_tail(space).1 }
}

pub fn End.with_on_line(self, space: Str, model: Str) -> Text {
  if self is :opening { with_indent(space, model) } else { with_tail(space, model) }
}

// These put spacing right beside the sentence, and take it from there.
pub fn End.adding(self, space: Str, spacing: Str) -> Text {
  if self is :opening { "{space}{spacing}" } else { "{spacing}{space}" }
}

pub fn End.removing(self, space: Str, spacing: Str) -> Text? {
  if self is :opening { try space.strip_suffix(spacing) } else { try space.strip_prefix(spacing) }
}

// Unlike `prose.level`, this tells two blank lines from one.
pub fn is_wider(space: Str, than: Str) -> Bool { line_breaks(space) > line_breaks(than) }

// What's left of these runs of spacing once the sentences between them are gone. The first or the
// last may be one of the text's margins.
pub fn merged(parts: [Text], begins_text: Bool, ends_text: Bool) -> Text {
  var space = copy parts[0]
  for n in 1..parts.size {
    space = if begins_text {
      opening_margin_and(space, parts[n])
    } else if ends_text and n == parts.size - 1 {
      ending_margin_and(parts[n], space)
    } else {
      wider_of(space, parts[n])
    }
  }

  space
}

// A margin stays, but for the indent or the tail of the line that now stands beside it.
fn opening_margin_and(margin: Str, after: Str) -> Text {
  if starts_line(after) { with_indent(margin, after) } else { margin }
}

fn ending_margin_and(margin: Str, before: Str) -> Text {
  if starts_line(before) { with_tail(margin, before) } else { margin }
}

// Between two sentences, the one with more breaks stays. The lines on both sides keep their edges.
fn wider_of(before: Str, after: Str) -> Text {
  if not starts_line(before) { return after }
  if not starts_line(after) { return before }

  wider = if is_wider(before, after) { before } else { after }
  with_indent(with_tail(wider, before), after)
}

// Gives `space` the line breaks of `model`, if that has more.
pub fn widened(space: Str, model: Str) -> Text {
  if not is_wider(model, space) { return space }
  if not starts_line(space) { return cut_tail(model).1 }
  with_indent(with_tail(model, space), space)
}

// The one that has fewer line breaks, or else the first.
pub fn narrower(a: Str, b: Str) -> Text {
  if is_wider(a, b) { b } else { a }
}

// What sets a sentence off from the one before it on the same line.
pub fn within_paragraph(sentence: Str) -> Text {
  if sentence.chars.any(prose.is_wide_stop) { "" } else { " " }
}
