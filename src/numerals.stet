// The value of a number as a heading writes it.
import unicode

// Reads digits in any script, Roman capitals, and the French for "first".
pub fn value(word: Str) -> Int? {
  if unicode.lower(word) is "premier" | "1er" { return 1 }
  if not word.chars.all(unicode.is_digit) { return roman_value(word) }
  word.chars.filter_map(unicode.digit_value).map(digit => "{digit}").join("").to_int()
}

table roman_digit(char: Char) -> Int? {
  'I'  => 1
  'V'  => 5
  'X'  => 10
  'L'  => 50
  'C'  => 100
  else => none
}

fn roman_value(word: Str) -> Int? {
  var total = 0, previous = 0
  for char in word.chars {
    digit = try roman_digit(char)
    total += if digit > previous { digit - 2 * previous } else { digit }
    previous = digit
  }

  total
}

pub fn chinese_value(number: Str) -> Int? {
  digits = "零一二三四五六七八九".char_list()
  var total = 0, digit = 0
  for char in number.chars {
    match char {
      '十' => total += 10 * max(replace(edit digit, 0), 1)
      '百' => total += 100 * replace(edit digit, 0)
      else => digit = try digits.find(char)
    }
  }

  total + digit
}
