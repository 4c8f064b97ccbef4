// Lemmas that show that dividing a text into words drops only spacing.
part of prose

proof fn words_keep_lettering(text: [u8]) {
  require is_utf8(text)
  decreases text.size
  claim every word in text.word_list() { is_utf8(word) }
  claim text.word_list().flat_map(lettering) == lettering(text)

  if text.size == 0 { return }
  if text[0].is_space() {
    utf8_chars_around(text, 0, is_printed)
    words_keep_lettering(text[1..])
    prove text.word_list() == text[1..].word_list()
    return
  }

  end = text.word_end(1)
  if end < text.size {
    utf8_chars_around(text, end, is_printed)
    words_keep_lettering(text[end..])
    utf8_chars_around(text[end..], 0, is_printed)
  }
}

proof fn joining_keeps_lettering(words: [List<u8>]) {
  require every word in words { is_utf8(word) }
  claim is_utf8(words.join(" ")) and lettering(words.join(" ")) == words.flat_map(lettering)

  if words.size > 1 {
    earlier = words[..words.size - 1]
    joining_keeps_lettering(earlier)
    utf8_chars_around(words.join(" "), earlier.join(" ").size, is_printed)
  }
}

proof fn parts_keep_lettering(chars: [Char]) {
  decreases chars.size
  claim chars.split_where(is_any_spacing)
      .filter(word => word.size > 0)
      .flat_map(word => word)
      .map(char => Int(char))
    == chars.map(char => Int(char)).filter(is_printed)

  if chars.find_where(is_any_spacing) is some(end) {
    parts_keep_lettering(chars[end + 1..])
    prove chars == chars[..end] + [chars[end]] + chars[end + 1..]
    prove chars[..end].map(char => Int(char)).filter(is_printed)
      == chars[..end].map(char => Int(char))
  }
}
