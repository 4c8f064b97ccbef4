// What a sentence says apart from its numbering, which is how it's known after a renumbering.
// headings.stet says how its headings and labels differ from the program's others.
import unicode
import ./headings { Heading }
import ./prose

// The longest label that has letters, such as "(xviii)".
const max_label_chars = 8

// Leaves out the sentence's labels, or its number if it's a heading. It has single spaces between
// its words.
pub fn unnumbered(sentence: Str) -> Text {
  if prose.is_label(sentence) { return "" }

  rest = without_labels(sentence)
  if rest != sentence { return rest }

  if Heading.of(sentence) is some(heading) {
    title = without_labels(heading.after.trim())
    return if has_letter(title) { "{heading.before} {title}" } else { heading.before }
  }

  // "§ 5" and "Draft Article 5.1" are headings too.
  (name, last) = unicode.split_suffix_where(sentence, char => char != ' ')
  is_heading =
    name.count(" ") <= 2 and last.chars.any(unicode.is_digit) and not prose.ends_with_stop(last)
  if is_heading { name.trim() } else { sentence }
}

// Labels lead into words, so a row of figures has none.
fn without_labels(sentence: Str) -> Str {
  up_to_last_letter = unicode.split_suffix_where(sentence, char => not unicode.is_letter(char)).0
  var rest = sentence
  while after_label(rest) is some(after) and sentence.size - after.size < up_to_last_letter.size {
    rest = after
  }

  rest
}

// A label is a word with no letter, or the start of one up to a stop or a bracket, as in "iv.",
// "(b)" and "（一）", which has no space after it.
fn after_label(text: Str) -> Str? {
  (word, rest) = text.cut(' ')
  if not has_letter(word) { return rest }

  (label, closed) = unicode.split_prefix_where(word, char => char is not '.' | ')' | '）' | '、')
  closer = try closed.chars.first()
  if label.char_count() >= max_label_chars { return none }
  text[label.size + closer.utf8_size()..].trim()
}

fn has_letter(text: Str) -> Bool { text.chars.any(unicode.is_letter) }
