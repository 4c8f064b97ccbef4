// Splits a text into sentences, and keeps the spacing so that it can be put back byte for byte.
part proofs/prose

import unicode

// A sentence, and the spacing that comes before it.
pub data Piece { space: Text, text: Text }

// What a file has before its first sentence and after its last, and how it ends a line.
pub data Margins { opening: Text, ending: Text, newline: Text }

pub fn Margins.paragraph_break(self) -> Text { @newline.repeat(2) }

// The opening margin comes before the first piece, so that one's space is only a stand-in. It's a
// paragraph break, in case something is put above it.
pub data Prose { pieces: List<Piece>, margins: Margins }

// A full stop after one of these doesn't end a sentence.
const abbreviations = Set.of(
  """
    abs al ann approx art arts bzw cap cf ch chap doc dr gem hon lit mlle mm mme mr mrs ms no nos nr
    núm para paras par párr pp prof pág res sec sr sra st vgl vol vs ziff гг пп см ст
    """.words()
    .map(word => Text(word))
)

// German writes a day with a full stop, as in "am 3. Mai".
const german_months = Set.of(
  """
    Januar Februar März April Mai Juni Juli August September Oktober November Dezember
    """.words()
    .map(word => Text(word))
)

// The sentences with the spacing between them. The first one's spacing is left out.
pub spec fn run_on(pieces: [Piece]) -> [u8] {
  first = pieces.first() else return []
  first.text.bytes + pieces[1..].flat_map(piece => piece.space.bytes + piece.text.bytes)
}

// The file that has these sentences and margins.
pub spec fn joined(pieces: [Piece], margins: Margins) -> [u8] {
  margins.opening.bytes + run_on(pieces) + margins.ending.bytes
}

pub fn split(text: Str) -> Prose {
  claim joined(result.pieces, result.margins) == text
  claim every piece in result.pieces { piece.text != "" }

  (opening, body) = cut_spacing(text)
  newline = if text.contains("\r\n") { "\r\n" } else { "\n" }
  (found, ending) = split_body(body)
  margins = Margins { opening, ending, newline }
  var pieces = found
  if edit pieces.first() is some(first) { first.space = margins.paragraph_break() }
  Prose { pieces, margins }
}

pub fn Prose.text(self) -> Text {
  claim result == joined(@pieces, @margins)

  "{@margins.opening}{@body()}{@margins.ending}"
}

// The text without its margins.
pub fn Prose.body(self) -> Text {
  claim result == run_on(@pieces)

  var text = ""
  for at, piece in @pieces {
    if at > 0 { text.add(piece.space) }
    text.add(piece.text)
  }

  text
}

// The spacing after this many sentences, so the first and the last are the margins.
pub fn Prose.gap(self, number: Size) -> Str {
  if number == 0 { return @margins.opening }
  if number == @pieces.size { @margins.ending } else { @pieces[number].space }
}

// Returns none if the text has both kinds of line ending, or neither.
pub fn sole_newline(text: Str) -> Text? {
  (count, crlf_count) = (line_breaks(text), text.count("\r\n"))
  if count == 0 or 0 < crlf_count < count { return none }
  if crlf_count == 0 { "\n" } else { "\r\n" }
}

// Gives every line of the text this ending.
pub fn with_newlines(text: Str, newline: Str) -> Text {
  text.replace("\r\n", "\n").replace("\n", newline)
}

spec fn starts_with_word(text: [u8]) -> Bool {
  utf8_chars(text).first() is some(code) and is_printed(code)
}

// The spacing that the text begins with, and the rest.
pub fn cut_spacing(text: Str) -> (Str, Str) {
  claim result.0.bytes + result.1.bytes == text
  claim result.1 == "" or starts_with_word(result.1)
  claim if starts_with_word(text) { result.0 == "" }

  unicode.split_prefix_where(text, is_any_spacing)
}

// Returns the sentences, and the spacing after the last one.
fn split_body(body: Str) -> (List<Piece>, Str) {
  proved require body == "" or starts_with_word(body)
  claim run_on(result.0) + result.1.bytes == body
  claim every piece in result.0 { piece.text != "" }

  var pieces = List<Piece>(), rest = body, line = first_line(body), line_width = 0
  loop {
    invariant run_on(pieces) + rest.bytes == body
    invariant every piece in pieces { piece.text != "" }
    invariant if pieces.is_empty() { rest == body }

    (space, after_space) = cut_spacing(rest)
    if after_space.is_empty() { return (pieces, space) }

    word = first_word(after_space)
    set_off = level(space)
    var is_joinable = true
    if set_off is not :same_line {
      above = replace(edit line, first_line(after_space))
      is_joinable = set_off is :new_line and may_be_wrapping(above, line)
    }

    if is_joinable
        and edit pieces.last() is some(last)
        and continues(last.text, space, word, line_width) {
      last.text.add(space)
      last.text.add(word)
    } else {
      pieces.push(Piece { space, text: word })
    }

    if set_off is not :same_line { line_width = 0 }
    line_width += space.char_count() + word.char_count()
    rest = after_space[word.size..]
  }
}

// Each word, and the spacing before it. There's none after a wide stop, where a sentence can begin.
pub fn spaced_words(text: Str) -> List<(Str, Str)> {
  var found = List<(Str, Str)>(), rest = text
  loop {
    (space, after_space) = cut_spacing(rest)
    if after_space.is_empty() { return found }

    word = word_until(after_space, is_any_spacing)
    found.push((space, word))
    rest = after_space[word.size..]
  }
}

// Where each sentence starts, and then where the last one ends, in bytes that aren't spacing.
pub fn cuts(pieces: [Piece]) -> List<Size> {
  var found: List<Size> = [0], passed: Size = 0
  for piece in pieces {
    for char in piece.text.chars {
      if not is_any_spacing(char) { passed += char.utf8_size() }
    }

    found.push(passed)
  }

  found
}

// Divides the same text into the sentences that have these `cuts`.
pub fn recut(pieces: [Piece], starts: [Size]) -> List<Piece> {
  var cut = List<Piece>(), space = "", passed = 0
  for char in pieces.map(piece => "{piece.space}{piece.text}").join("").chars {
    if is_any_spacing(char) {
      space.push_char(char)
      continue
    }

    if passed == starts[cut.size] {
      cut.push(Piece { space, text: "" })
    } else {
      cut[cut.size - 1].text.add(space)
    }

    cut[cut.size - 1].text.push_char(char)
    space.clear()
    passed += char.utf8_size()
  }

  cut
}

// Anything but Unicode's white space and the byte order mark.
pub spec fn is_printed(code: Int) -> Bool {
  code is not 0x09..=0x0d | 0x20 | 0x85 | 0xa0 | 0x1680 | 0x2000..=0x200a | 0x2028 | 0x2029 | 0x202f
    | 0x205f | 0x3000 | 0xfeff
}

// The letters, figures and other signs of a text, with no spacing of any kind.
pub spec fn lettering(text: [u8]) -> [Int] { utf8_chars(text).filter(is_printed) }

// The runs of those signs that spacing divides.
pub spec fn words_of(text: Str) -> [List<Char>] {
  text.chars.remaining()
    .split_where(char => not is_printed(Int(char)))
    .filter(word => word.size > 0)
}

// A sentence's words with single spaces between them, however its lines were wrapped. This is for
// showing, and mustn't find its way back into a text.
pub fn wording(text: Str) -> Text {
  claim lettering(result) == lettering(text)

  proof words_keep_lettering(text)
  proof joining_keeps_lettering(text.word_list())
  text.words().list().join(" ")
}

// The same with plain spaces for no-break, thin and wide ones too, which is for comparing.
pub fn plain(text: Str) -> Text {
  var words = "", rest = cut_spacing(text).1
  while not rest.is_empty() {
    (word, after) = unicode.split_prefix_where(rest, char => not is_any_spacing(char))
    rest = cut_spacing(after).1
    words.add(word)
    if not rest.is_empty() { words.push(' ') }
  }

  words
}

pub fn has_words(text: Str) -> Bool {
  claim result == (lettering(text).size > 0)

  text.char_list().any(char => not is_any_spacing(char))
}

// Says whether the two differ in nothing but the kind and length of the spacing around their words.
pub fn has_same_words(a: Str, b: Str) -> Bool {
  claim result == (words_of(a) == words_of(b))

  // No changed letter or figure passes for spacing.
  claim if result { lettering(a) == lettering(b) }

  a == b or bare_words(a) == bare_words(b)
}

fn bare_words(text: Str) -> List<List<Char>> {
  claim result.flat_map(word => word).map(char => Int(char)) == lettering(text)
  claim result == words_of(text)

  chars = text.char_list()
  proof parts_keep_lettering(chars)
  chars.split_where(is_any_spacing).filter(word => not word.is_empty()).map(word => copy word)
}

pub fn line_breaks(space: Str) -> Int { space.count("\n") }

// How far some spacing sets off what follows it, from the least to the most.
pub type Level = same_line | new_line | new_paragraph

pub fn level(space: Str) -> Level {
  match line_breaks(space) {
    0 => :same_line
    1 => :new_line
    else => :new_paragraph
  }
}

pub fn Level.is_at_least(self, other: Level) -> Bool { Int(self) >= Int(other) }

// A new paragraph starts a line too.
pub fn starts_line(space: Str) -> Bool { level(space) is not :same_line }

pub fn starts_paragraph(space: Str) -> Bool { level(space) is :new_paragraph }

// A no-break space ties two words together, so a sentence can't end at one alone.
fn is_spacing(char: Char) -> Bool { char is ' ' | '\t'..='\r' | '\u{3000}' | '\u{feff}' }

// What a reviser would call spacing, which takes in no-break and thin spaces too.
pub fn is_any_spacing(char: Char) -> Bool {
  claim result == not is_printed(Int(char))

  is_spacing(char) or char.is_space()
}

fn is_stop(char: Char) -> Bool { char is '.' | '!' | '?' | '؟' | '।' or is_wide_stop(char) }

// Chinese and Japanese put no space after these.
pub fn is_wide_stop(char: Char) -> Bool { char is '。' | '！' | '？' }

fn is_closer(char: Char) -> Bool {
  char is ')' | ']' | '"' | '\'' | '»' | '”' | '’' | '）' | '」'
}

fn first_word(text: Str) -> Str {
  claim result.bytes.is_prefix_of(text.bytes)
  claim if starts_with_word(text) { result != "" }

  // A no-break space at its end ties nothing, so that's part of the gap.
  unicode.split_suffix_where(word_until(text, is_spacing), is_any_spacing).0
}

fn word_until(text: Str, is_gap: fn(Char) -> Bool) -> Str {
  var is_past_stop = false
  for (at, char) in unicode.char_indices(text) {
    if is_gap(char) { return text[..at] }
    if is_past_stop and not is_closer(char) and not is_wide_stop(char) { return text[..at] }
    if is_wide_stop(char) { is_past_stop = true }
  }

  text
}

fn first_line(text: Str) -> Str { text.cut('\n').0 }

// Says whether `word` belongs to the sentence before it, if nothing but wrapping comes between.
fn continues(sentence: Str, space: Str, word: Str, line_width: Int) -> Bool {
  if starts_lower(word) { return true }
  if not starts_line(space) {
    return word.chars.all(is_closer) or not is_complete(sentence, word)
  }

  is_wrapped(line_width) and not is_complete(sentence, word)
}

// A break that sets off a paragraph, an item of a list or a row of a table is never wrapping.
fn may_be_wrapping(line: Str, next_line: Str) -> Bool {
  (above, below) =
    (unicode.trim_where(line, is_any_spacing), unicode.trim_where(next_line, is_any_spacing))
  if above.is_empty() or below.is_empty() or above.ends_with(";") or above.ends_with(":") {
    return false
  }

  if is_label(first_word(below)) or has_columns(below) { return false }

  // The tab after a paragraph's number doesn't make a row of it.
  lead = first_word(above)
  words = if is_label(lead) or is_number(lead) { above[lead.size..].trim() } else { above }
  starts_lower(below) or not has_columns(words)
}

fn has_columns(line: Str) -> Bool { line.contains("\t") or line.contains("   ") }

fn starts_lower(text: Str) -> Bool {
  text.chars.first() is some(first) and unicode.is_lower(first)
}

// A line that stops in mid-sentence at about this width was wrapped, and isn't a heading.
fn is_wrapped(line_width: Int) -> Bool { 60 <= line_width <= 82 }

// Any stop counts, even an abbreviation's.
pub fn ends_with_stop(text: Str) -> Bool { not last_stops(text).is_empty() }

pub fn ends_with_full_stop(text: Str) -> Bool {
  last_stops(text).chars.any(char => char is '.' | '。' | '।')
}

fn last_stops(text: Str) -> Str {
  (body, _) = unicode.split_suffix_where(text, char => is_closer(char) or is_any_spacing(char))
  unicode.split_suffix_where(body, is_stop).1
}

// Says whether a stop ends this sentence, given the text that comes next.
pub fn ends_before(sentence: Str, next: Str) -> Bool { is_complete(sentence, first_word(next)) }

fn is_complete(sentence: Str, next_word: Str) -> Bool {
  (body, _) = unicode.split_suffix_where(
    sentence,
    char => is_closer(char) or char is ' ' | '\u{a0}' | '\u{202f}',
  )
  (stem, stops) = unicode.split_suffix_where(body, is_stop)
  if stops != "." { return not stops.is_empty() }

  (before, last_word) = unicode.split_suffix_where(stem, c => not is_spacing(c) and c != '(')
  if is_number(last_word) {
    // "1." and "Article 1." lead into their sentence.
    return before.words().get(1) is not none and not german_months.has(next_word)
  }

  not is_abbreviation(last_word)
}

// An initial counts too, and so does a run of them such as "U.N".
fn is_abbreviation(word: Str) -> Bool {
  word.split('.').all(part => part.char_count() == 1 and part.chars.all(unicode.is_letter))
    or abbreviations.has(unicode.lower(word))
}

fn is_number(word: Str) -> Bool {
  not word.is_empty()
    and (word.chars.all(c => unicode.is_digit(c) or c == '.')
      or word.chars.all(c => c is 'I' | 'V' | 'X'))
}

// Says whether a word begins an item in a list, as "(a)", "iv)", "2.", "b." and a bullet do.
// headings.stet says how this differs from the labels of a renumbering.
pub fn is_label(word: Str) -> Bool {
  if word is "•" | "·" | "▪" | "*" | "-" | "–" | "—" | "|" { return true }
  if word.strip_suffix(")") is some(stem) {
    return stem.char_count() <= 5 or is_small_numeral(stem.trim_prefix("("))
  }

  stem = word.strip_suffix(".") else return false
  is_number(stem) and stem.size <= 3 or is_small_numeral(stem)
}

// One small letter, or a Roman numeral in small letters.
fn is_small_numeral(word: Str) -> Bool {
  word.size == 1 and word[0] is 'a'..='z'
    or word.size > 1 and word.chars.all(c => c is 'i' | 'v' | 'x')
}
