// What a sentence has in common with its translation, whatever the two languages are.
import unicode
import ./headings { HeadingNumber }
import ./prose

pub data Clues {
  // In characters.
  length: Size,
  // Each number in it, sorted, and without its separators.
  figures: List<Text>,
  // The number of the article, part or annex that it's the heading of.
  article: Int?,
  starts_line: Bool,
}

pub fn Clues.of(text: Str, starts_line: Bool) -> Clues {
  plain = prose.wording(text)
  Clues {
    length: plain.char_count(),
    figures: figures(plain),
    article: if starts_line { HeadingNumber.of(plain)?.value } else { none },
    starts_line,
  }
}

// The clues of two sentences that are read as one.
pub fn Clues.followed_by(self, next: Clues) -> Clues {
  Clues { ..self, length: @length + next.length, figures: (@figures + next.figures).sorted() }
}

// Languages differ in their digits and separators, so 1,500.25 and 1 500,25 both give "150025".
fn figures(text: Str) -> List<Text> {
  chars = text.char_list()
  var found = List<Text>(), figure = ""
  for at, char in chars {
    if unicode.digit_value(char) is some(digit) {
      figure.add_int(digit)
    } else if not figure.is_empty() and not is_separator(char, chars[at + 1..]) {
      found.push(replace(edit figure, ""))
    }
  }

  if not figure.is_empty() { found.push(figure) }
  found.sorted()
}

fn is_separator(char: Char, following: [Char]) -> Bool {
  digit_count = following.find_where(next => not unicode.is_digit(next)) else following.size
  match char {
    '.' | ',' | '\'' | '٫' | '٬' => digit_count > 0
    ' ' | '\u{a0}' | '\u{202f}' => digit_count == 3
    else => false
  }
}
