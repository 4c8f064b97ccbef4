// A heading is known by its shape, which is one word and a number, and then perhaps a title. The
// program has three readings of that, and two of a label. They differ on purpose, and
// headings.tests holds each to the answers below.
//
// - `HeadingNumber.of` needs the number's value, so it takes no "A" and no "bis". The aligner's
//   clues and the figures use it.
// - `Heading.of` finds what a reviser would look a provision up by, so it takes those, but no
//   sentence. The list uses it, and so does `unnumbered`. A change to it therefore also changes
//   which sentences keep their partners through a renumbering.
// - `numbering.unnumbered` only has to drop what a renumbering may change, so it also takes up to
//   three words whose last has a digit. matching.stet uses it.
//
//                                     HeadingNumber   Heading   unnumbered
//     Article 5                       5               yes       Article
//     Article 5 bis                   -               yes       Article
//     Annex A                         -               yes       Annex
//     Annex C                         100             yes       Annex
//     By 2030 Parties shall report.   2030            -         (all of it)
//     Draft Article 5.1               -               -         Draft Article
//
// A label begins an item of a list.
//
// - `prose.is_label` decides where a sentence ends, so it keeps to the forms that can hardly be
//   anything else. `unnumbered` also uses it, for a sentence that's nothing but a label.
// - `numbering.after_label` is for `unnumbered`. It takes any word with no letter, and any short
//   start of one that a stop or a bracket closes.
//
//                                     is_label        after_label
//     (b)   2.   iv.   •              yes             yes
//     4.2   1002.   B.   （一）       -               yes
//     (xxxviii)                       yes             -
import unicode
import ./numerals
import ./prose

// `start` is where it's written in its heading, in bytes.
pub data HeadingNumber { value: Int, written: Str, start: Size }

pub fn HeadingNumber.of(text: Str) -> HeadingNumber? {
  if text.starts_with("第") { return chinese_heading_number(text) }

  words = unicode.words(text)
  [first, second, ..] = words else return none
  after = words.get(2)

  // "5. cikk"
  label = first.trim_suffix(".")
  if after is none and numerals.value(label) is some(value) {
    return located(value, label, text, 0)
  }

  bare = second.trim_chars(ascii_set(".:"))
  has_title_or_ends = bare != second or after is none or starts_title(after else "")
  if not (first.chars.all(unicode.is_letter) and has_title_or_ends) { return none }

  // The first word may have the number's letters too, as in "ARTICLE I".
  located(try numerals.value(bare), bare, text, text.cut_text(first).0.size + first.size)
}

fn located(value: Int, written: Str, text: Str, from: Size) -> HeadingNumber {
  HeadingNumber { value, written, start: from + text[from..].cut_text(written).0.size }
}

fn starts_title(word: Str) -> Bool {
  word.chars.first() is some(char)
    and (unicode.is_upper(char) or char is '-' | '–' | '—' | ':' | '(')
}

// Reads a heading such as 第二十一条 or 第21条.
fn chinese_heading_number(text: Str) -> HeadingNumber? {
  (number, rest) = unicode.split_prefix_where(
    text.trim_prefix("第"),
    char => char is not '条' | '條' | '章' | '部',
  )
  if rest.is_empty() or number.is_empty() { return none }

  value = numerals.value(number.trim()) else try numerals.chinese_value(number)
  located(value, number.trim(), text, 0)
}

// What a heading has before its number, and after it.
pub data Heading { before: Str, after: Str }

const suffixes: List<Text> = ["bis", "ter", "quater"]

pub fn Heading.of(text: Str) -> Heading? {
  if text.starts_with("第") {
    number = try HeadingNumber.of(text)
    return Heading {
      before: text[..number.start],
      after: text[number.start + number.written.size..],
    }
  }

  heading = with_number_first(text) else try with_word_first(text)
  if prose.ends_with_full_stop(text) and runs_on(heading.after) { none } else { heading }
}

// "5. cikk"
fn with_number_first(text: Str) -> Heading? {
  after = try after_number(text)
  (space, word) = prose.cut_spacing(after.trim_prefix("."))
  if space.is_empty() or unicode.words(word).size != 1 { return none }

  // "A licence" has no number.
  if not after.starts_with(".") and numerals.value(cut_word(text).0) is none { return none }
  Heading { before: "", after }
}

fn with_word_first(text: Str) -> Heading? {
  (before, rest) = unicode.split_prefix_where(text, unicode.is_letter)
  (space, numbered) = prose.cut_spacing(rest)
  if before.is_empty() or space.is_empty() { return none }

  after = try after_number(numbered)
  (stops, sequel) = unicode.split_prefix_where(after, char => char is '.' | ':')
  (gap, title) = prose.cut_spacing(sequel)
  has_title = gap != "" and (stops != "" or starts_title(title))
  if title.is_empty() or has_title { Heading { before, after } } else { none }
}

// What follows the number that the text begins with, and its suffix.
fn after_number(text: Str) -> Str? {
  (word, rest) = cut_word(text)
  (digits, letters) = unicode.split_prefix_where(word, unicode.is_digit)
  if digits != "" and is_suffix(letters) { return rest }

  is_capital = word.char_count() == 1 and word.chars.all(unicode.is_upper)
  if not is_capital and numerals.value(word) is none { return none }

  (next, beyond) = cut_word(prose.cut_spacing(rest).1)
  if is_suffix(next) { beyond } else { rest }
}

fn is_suffix(word: Str) -> Bool { suffixes.has(unicode.lower(word)) }

fn cut_word(text: Str) -> (Str, Str) { unicode.split_prefix_where(text, is_in_word) }

fn is_in_word(char: Char) -> Bool { unicode.is_letter(char) or unicode.is_digit(char) }

// Says whether words follow a number with only a space between. A tab sets off a title.
fn runs_on(after: Str) -> Bool {
  (space, rest) = prose.cut_spacing(after)
  not space.has('\t') and cut_word(rest).0 != ""
}
