fn values(text: Str) -> List<Text> { read_all(text, true).map(figure => figure.value) }

test "a figure is a run of digits in any script" {
  expect values("2. By the 1er, send ４０ of form A٧.") == ["2", "1", "40", "7"]
  expect values("It takes twelve months, or ½ of II years.") == []
  expect values("Call 007 on {"9".repeat(40)}.") == ["007", "9".repeat(40)]
}

test "a separator before exactly three digits is ignored" {
  separator = each(",", ".", "'", "’", " ", "\u{a0}", "\u{202f}", "\t", " \r\n\u{2009}", "，", "٬")
  expect values("It is 1{separator}234{separator}567 t.") == ["1234567"]
}

test "a comma or stop between digits is a decimal point, unless exactly three follow" {
  expect values(each("1,500.25 t", "1500,25 t", "1.500,25 t", "١٥٠٠٫٢٥", "１，５００．２５"))
    == ["1500.25"]
  expect values("2.5, 2,50, 25, 3.1416 and 4.2.1.") == ["2.5", "2.50", "25", "3.1416", "4.2.1"]
}

test "any sign that isn't a separator or a decimal point divides two figures" {
  expect values("in 7{each(", ", " ,", "..", "-", "/", "、", "''")}500 t") == ["7", "500"]
  expect values("in 7 50 and 7'5000") == ["7", "50", "7", "5000"]
}

test "a heading's number counts once" {
  (heading, written) = each(
    ("Article 21", "21"),
    ("ARTICLE\u{a0}XXI: Scope", "XXI"),
    ("XXI. cikk", "XXI"),
    ("第二十一条 生效", "二十一"),
    ("第 XXI 条", "XXI"),
    ("第２１条", "２１"),
  )
  start = heading.find_bytes(written) else panic("it's in the heading")
  expect read_all(heading, true) == [Figure { value: "21", written, start }]
  expect values(each("Article premier", "Article 1er")) == ["1"]
  expect values("Part II: The 2 Zones") == ["2", "2"]
  expect read_all("ARTICLE I", true) == [Figure { value: "1", written: "I", start: 8 }]
}

test "a number in words is only read in a heading" {
  expect values("Part II shall apply.") == [] and read_all("Part II", false) == []
}

// `plain` has "." for a comma or a stop, and "_" for spacing.
table Sign   | text: Str  | plain: Str {
  one        | "1"        | "1"
  arabic_two | "٢"        | "2"
  hundreds   | "5０0"     | "500"
  comma      | ","        | "."
  stop       | "."        | "."
  apostrophe | "’"        | "'"
  space      | " "        | "_"
  wrap       | "\r\n"     | "_"
  thin       | "\u{2009}" | "_"
  letter     | "é"        | " "
}

// A slow model of README.md's rule for separators, which reads one sign at a time.
fn slow_values(signs: [Sign]) -> List<Text> {
  var plain = " {signs.map(sign => Text(sign.plain)).join("")} ", kept = ""
  while plain.contains("__") { plain = plain.replace("__", "_") }

  for at in 1..plain.size - 1 {
    is_between = plain[at - 1].is_digit() and plain[at + 1].is_digit()
    is_before_three = plain.bytes[at + 1..].find_where(next => not next.is_digit()) == 3
    match plain[at] {
      '0'..='9' => kept.add(plain[at..at + 1])
      '.' | '\'' | '_' if is_between and is_before_three => {}
      '.' if is_between => kept.add(".")
      else => kept.add(" ")
    }
  }

  kept.words().map(word => Text(word))
}

test "any run of digits and separators is read as a slow model reads it" (signs: List<Sign>) {
  text = signs.map(sign => Text(sign.text)).join("")
  expect values(text) == slow_values(signs)
}

test "each figure is where it says it is, and after the one before" (
  choice: u8,
  signs: List<Sign>,
  ending: Text,
) {
  opening = ["", "Part\n II ", "IV. ", "第十条", "Article premier: "][choice % 5]
  text = "{opening}{signs.map(sign => Text(sign.text)).join("")}{ending}"
  var end = 0
  for figure in read_all(text, true) {
    expect figure.start >= end and prose.wording(text)[figure.start..].starts_with(figure.written)
    end = figure.end()
  }
}
