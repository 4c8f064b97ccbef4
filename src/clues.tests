fn article(text: Str) -> Int? { Clues.of(text, true).article }

test "a figure is the same however it's written" {
  expect figures(each("1,500.25 tonnes", "1 500,25 tonnes", "1.500,25 t", "١٥٠٠٫٢٥")) == ["150025"]
  expect figures("articles 7, 12 and 7 of 1982") == ["12", "1982", "7", "7"]
  expect figures("none") == []
}

test "a heading gives its article's number in any language" {
  heading = each(
    "Article 21",
    "ARTICLE XXI",
    "Artículo 21. Entrada en vigor",
    "Article\u{a0}21 – Entrée en vigueur",
    "Статья 21",
    "المادة ٢١",
    "21. cikk",
    "第二十一条 生效",
    "第21条",
  )
  expect article(heading) == 21
  expect article("Article premier") == 1 and article("Part IX") == 9
  expect article("第一百零三条") == 103 and article("第十条") == 10
}

test "a sentence that only mentions a number isn't a heading" {
  expect article(each("Article 5 shall apply.", "In 2020, it began.", "1. It ends.", "第三方"))
    is none
  expect Clues.of("Article 5.", false).article is none
}

test "any text has clues" (text: Text) { expect Clues.of(text, true).length <= text.size }
