// Reads the figures of a sentence, to the digit. The aligner has a looser reading in clues.stet,
// which takes 2.5 for 25.
import unicode
import ./clues
import ./prose

pub data Figure {
  // Its digits in ASCII, with "." for a decimal point. Two figures match if these are equal.
  value: Text,
  written: Text,
  // Where it starts in its sentence's `prose.wording`, in bytes.
  start: Size,
}

// Returns them in the order that they're written.
pub fn read_all(sentence: Str, starts_line: Bool) -> List<Figure> {
  text = prose.wording(sentence)
  var found = List<Figure>(), rest = text[..]
  if starts_line and number_in_words(text) is some(figure) { found.push(figure) }

  loop {
    rest = unicode.split_prefix_where(rest, char => not unicode.is_digit(char)).1
    if rest.is_empty() { return found }

    (value, after) = cut_figure(rest)
    found.push(Figure {
      value,
      written: rest[..rest.size - after.size],
      start: text.size - rest.size,
    })

    rest = after
  }
}

// A heading's number that has digits is read as any other figure is, so that it only counts once.
fn number_in_words(text: Str) -> Figure? {
  number = try clues.heading_number(text)
  if number.written.chars.any(unicode.is_digit) { return none }
  Figure { value: "{number.value}", written: number.written, start: number.start }
}

// Returns the value of the figure that the text begins with, and what comes after it.
fn cut_figure(text: Str) -> (Text, Str) {
  var value = "", rest = text
  loop {
    (digits, after) = unicode.split_prefix_where(rest, unicode.is_digit)
    for digit in digits.chars.filter_map(unicode.digit_value) { value.add_int(digit) }

    separator = after.chars.first() else return (value, after)
    is_spacing = prose.is_any_spacing(separator)
    rest = if is_spacing { prose.cut_spacing(after).1 } else { after[separator.utf8_size()..] }
    count = unicode.split_prefix_where(rest, unicode.is_digit).0.char_count()
    if is_comma_or_stop(separator) and count > 0 {
      if count != 3 { value.push('.') }
    } else if not (count == 3 and (is_spacing or is_apostrophe(separator))) {
      return (value, after)
    }
  }
}

// The last three are Arabic's comma, decimal separator and thousands separator.
fn is_comma_or_stop(char: Char) -> Bool {
  char is ',' | '.' | '，' | '．' | '\u{60c}' | '\u{66b}' | '\u{66c}'
}

fn is_apostrophe(char: Char) -> Bool { char is '\'' | '’' | 'ʼ' | '＇' }
