// Reads the figures of a sentence, to the digit, and compares those of a pairing's two sides. The
// aligner has a looser reading in clues.stet, which takes 2.5 for 25.
import unicode
import ./headings { HeadingNumber }
import ./pairing { Sentence, Side }
import ./prose

pub data Figure {
  // Its digits in ASCII, with "." for a decimal point. Two figures match if these are equal.
  value: Text,
  written: Text,
  // Where it starts in its sentence's `prose.wording`, in bytes.
  start: Size,
}

pub fn Figure.end(self) -> Size { @start + @written.size }

// The values of the figures on each side of a pairing, sorted. There are none if it isn't compared.
pub data Tally { left: List<Text> = [], right: List<Text> = [] }

// All that a sentence's figures depend on.
pub data Source { text: Str, starts_line: Bool }

pub fn sources(sentences: [Sentence]) -> List<Source> {
  sentences.map(s => Source { text: s.text, starts_line: s.starts_line() })
}

pub fn Tally.of(left: [Source], right: [Source]) -> Tally {
  // Two sides that both have a sentence only agree if they have each figure equally often.
  claim if left.any(s => s.text != "") and right.any(s => s.text != "") and not result.differs() {
    is_permutation(values_in(left), values_in(right))
  }

  if left.all(s => s.text == "") or right.all(s => s.text == "") { return Tally {} }
  Tally { left: values_in(left).sorted(), right: values_in(right).sorted() }
}

pub fn Tally.differs(self) -> Bool { @left != @right }

pub fn Tally.on(self, side: Side) -> [Text] {
  if side is :left { @left } else { @right }
}

fn values_in(sentences: [Source]) -> List<Text> {
  sentences.flat_map(s => read_all(s.text, s.starts_line).map(figure => figure.value))
}

// For each sentence, the figures that are left once each of `others` has matched the first it can.
pub fn unmatched(sentences: [Sentence], others: [Text]) -> List<List<Figure>> {
  var unused = Map<Text, Int>(), found = List.filled(sentences.size, List<Figure>())
  for value in others { unused.increment(value) }
  for index, sentence in sentences {
    for figure in read_all(sentence.text, sentence.starts_line()) {
      if edit unused.get(figure.value) is some(count) and count > 0 {
        count -= 1
      } else {
        found[index].push(figure)
      }
    }
  }

  found
}

// Returns them in the order that they're written.
fn read_all(sentence: Str, starts_line: Bool) -> List<Figure> {
  text = prose.wording(sentence)
  var found = List<Figure>(), rest = text[..]
  if starts_line and number_in_words(text) is some(figure) { found.push(figure) }

  loop {
    rest = unicode.split_prefix_where(rest, char => not unicode.is_digit(char)).1
    if rest.is_empty() { return found }

    (value, after) = cut_figure(rest)
    found.push(Figure {
      value,
      written: rest[..rest.size - after.size],
      start: text.size - rest.size,
    })

    rest = after
  }
}

// A heading's number that has digits is read as any other figure is, so that it only counts once.
fn number_in_words(text: Str) -> Figure? {
  number = try HeadingNumber.of(text)
  if number.written.chars.any(unicode.is_digit) { return none }
  Figure { value: "{number.value}", written: number.written, start: number.start }
}

// Returns the value of the figure that the text begins with, and what comes after it.
fn cut_figure(text: Str) -> (Text, Str) {
  var value = "", rest = text
  loop {
    (digits, after) = unicode.split_prefix_where(rest, unicode.is_digit)
    for digit in digits.chars.filter_map(unicode.digit_value) { value.add_int(digit) }

    separator = after.chars.first() else return (value, after)
    is_spacing = prose.is_any_spacing(separator)
    rest = if is_spacing { prose.cut_spacing(after).1 } else { after[separator.utf8_size()..] }
    count = unicode.split_prefix_where(rest, unicode.is_digit).0.char_count()
    if is_comma_or_stop(separator) and count > 0 {
      if count != 3 { value.push('.') }
    } else if not (count == 3 and (is_spacing or is_apostrophe(separator))) {
      return (value, after)
    }
  }
}

// The last three are Arabic's comma, decimal separator and thousands separator.
fn is_comma_or_stop(char: Char) -> Bool {
  char is ',' | '.' | '，' | '．' | '\u{60c}' | '\u{66b}' | '\u{66c}'
}

fn is_apostrophe(char: Char) -> Bool { char is '\'' | '’' | 'ʼ' | '＇' }
