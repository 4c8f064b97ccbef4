// What a sentence has in common with its translation, whatever the two languages are.
import unicode
import ./prose

pub data Clues {
  // In characters.
  length: Size,
  // Each number in it, sorted, and without its separators.
  figures: List<Text>,
  // The number of the article, part or annex that it's the heading of.
  article: Int?,
  starts_line: Bool,
}

// `start` is where it's written in its heading, in bytes.
pub data HeadingNumber { value: Int, written: Str, start: Size }

pub fn Clues.of(text: Str, starts_line: Bool) -> Clues {
  plain = prose.wording(text)
  Clues {
    length: plain.char_count(),
    figures: figures(plain),
    article: if starts_line { heading_number(plain)?.value } else { none },
    starts_line,
  }
}

// The clues of two sentences that are read as one.
pub fn Clues.followed_by(self, next: Clues) -> Clues {
  Clues { ..self, length: @length + next.length, figures: (@figures + next.figures).sorted() }
}

// Languages differ in their digits and separators, so 1,500.25 and 1 500,25 both give "150025".
fn figures(text: Str) -> List<Text> {
  chars = text.char_list()
  var found = List<Text>(), figure = ""
  for at, char in chars {
    if unicode.digit_value(char) is some(digit) {
      figure.add_int(digit)
    } else if not figure.is_empty() and not is_separator(char, chars[at + 1..]) {
      found.push(replace(edit figure, ""))
    }
  }

  if not figure.is_empty() { found.push(figure) }
  found.sorted()
}

fn is_separator(char: Char, following: [Char]) -> Bool {
  digit_count = following.find_where(next => not unicode.is_digit(next)) else following.size
  match char {
    '.' | ',' | '\'' | '٫' | '٬' => digit_count > 0
    ' ' | '\u{a0}' | '\u{202f}' => digit_count == 3
    else => false
  }
}

// A heading is known by its shape, which is one word and a number, and then perhaps a title.
pub fn heading_number(text: Str) -> HeadingNumber? {
  if text.starts_with("第") { return chinese_heading_number(text) }

  words = unicode.words(text)
  [first, second, ..] = words else return none
  after = words.get(2)

  // "5. cikk"
  label = first.trim_suffix(".")
  if after is none and numeral(label) is some(value) { return located(value, label, text, 0) }

  bare = second.trim_chars(ascii_set(".:"))
  has_title_or_ends = bare != second or after is none or starts_title(after else "")
  if not (first.chars.all(unicode.is_letter) and has_title_or_ends) { return none }

  // The first word may have the number's letters too, as in "ARTICLE I".
  located(try numeral(bare), bare, text, text.cut_text(first).0.size + first.size)
}

fn located(value: Int, written: Str, text: Str, from: Size) -> HeadingNumber {
  HeadingNumber { value, written, start: from + text[from..].cut_text(written).0.size }
}

pub fn starts_title(word: Str) -> Bool {
  word.chars.first() is some(char)
    and (unicode.is_upper(char) or char is '-' | '–' | '—' | ':' | '(')
}

pub fn numeral(word: Str) -> Int? {
  if unicode.lower(word) is "premier" | "1er" { return 1 }
  if not word.chars.all(unicode.is_digit) { return roman_numeral(word) }
  (try figures(word).first()).to_int()
}

table roman_digit(char: Char) -> Int? {
  'I'  => 1
  'V'  => 5
  'X'  => 10
  'L'  => 50
  'C'  => 100
  else => none
}

fn roman_numeral(word: Str) -> Int? {
  var total = 0, previous = 0
  for char in word.chars {
    digit = try roman_digit(char)
    total += if digit > previous { digit - 2 * previous } else { digit }
    previous = digit
  }

  total
}

// Reads a heading such as 第二十一条 or 第21条.
fn chinese_heading_number(text: Str) -> HeadingNumber? {
  (number, rest) = unicode.split_prefix_where(
    text.trim_prefix("第"),
    char => char is not '条' | '條' | '章' | '部',
  )
  if rest.is_empty() or number.is_empty() { return none }

  value = numeral(number.trim()) else try chinese_numeral(number)
  located(value, number.trim(), text, 0)
}

fn chinese_numeral(number: Str) -> Int? {
  digits = "零一二三四五六七八九".char_list()
  var total = 0, digit = 0
  for char in number.chars {
    match char {
      '十' => total += 10 * max(replace(edit digit, 0), 1)
      '百' => total += 100 * replace(edit digit, 0)
      else => digit = try digits.find(char)
    }
  }

  total + digit
}
