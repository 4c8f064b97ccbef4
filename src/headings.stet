// The headings that a reviser finds a provision by. Figures and the aligner need a heading's number
// as a value, so they have a narrower reading in clues.stet.
import unicode
import ./clues
import ./prose

// What a heading has before its number, and after it.
pub data Heading { before: Str, after: Str }

const suffixes: List<Text> = ["bis", "ter", "quater"]

// A heading is known by its shape, which is one word and a number, and then perhaps a title.
pub fn Heading.of(text: Str) -> Heading? {
  if text.starts_with("第") {
    number = try clues.heading_number(text)
    return Heading {
      before: text[..number.start],
      after: text[number.start + number.written.size..],
    }
  }

  heading = with_number_first(text) else try with_word_first(text)
  if prose.ends_with_full_stop(text) and runs_on(heading.after) { none } else { heading }
}

// "5. cikk"
fn with_number_first(text: Str) -> Heading? {
  after = try after_number(text)
  (space, word) = prose.cut_spacing(after.trim_prefix("."))
  if space.is_empty() or unicode.words(word).size != 1 { return none }

  // "A licence" has no number.
  if not after.starts_with(".") and clues.numeral(cut_word(text).0) is none { return none }
  Heading { before: "", after }
}

fn with_word_first(text: Str) -> Heading? {
  (before, rest) = unicode.split_prefix_where(text, unicode.is_letter)
  (space, numbered) = prose.cut_spacing(rest)
  if before.is_empty() or space.is_empty() { return none }

  after = try after_number(numbered)
  (stops, sequel) = unicode.split_prefix_where(after, char => char is '.' | ':')
  (gap, title) = prose.cut_spacing(sequel)
  has_title = gap != "" and (stops != "" or clues.starts_title(title))
  if title.is_empty() or has_title { Heading { before, after } } else { none }
}

// What follows the number that the text begins with, and its suffix.
fn after_number(text: Str) -> Str? {
  (word, rest) = cut_word(text)
  (digits, letters) = unicode.split_prefix_where(word, unicode.is_digit)
  if digits != "" and is_suffix(letters) { return rest }

  is_capital = word.char_count() == 1 and word.chars.all(unicode.is_upper)
  if not is_capital and clues.numeral(word) is none { return none }

  (next, beyond) = cut_word(prose.cut_spacing(rest).1)
  if is_suffix(next) { beyond } else { rest }
}

fn is_suffix(word: Str) -> Bool { suffixes.has(unicode.lower(word)) }

fn cut_word(text: Str) -> (Str, Str) { unicode.split_prefix_where(text, is_in_word) }

fn is_in_word(char: Char) -> Bool { unicode.is_letter(char) or unicode.is_digit(char) }

// Says whether words follow a number with only a space between. A tab sets off a title.
fn runs_on(after: Str) -> Bool {
  (space, rest) = prose.cut_spacing(after)
  not space.has('\t') and cut_word(rest).0 != ""
}
