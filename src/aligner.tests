import random
import ./prose

const example_english: Str = embed "../examples/en.txt"
const example_french: Str = embed "../examples/fr.txt"

fn read_clues(text: Str) -> List<Clues> {
  prose.split(text).pieces.map(piece => Clues.of(piece.text, piece.space != " "))
}

fn aligned(left: [Clues], right: [Clues]) -> List<Shape> {
  align(left, right, length_ratio(left, right))
}

fn shapes_of(left: Str, right: Str) -> Text {
  aligned(read_clues(left), read_clues(right)).map(s => "{s.left}-{s.right}").join(" ")
}

test "lengths alone show that one sentence became two" {
  english = "The Parties shall meet every year, and they shall publish a record of each meeting. "
    + "It is free."
  french = "Les Parties se réunissent chaque année. "
    + "Elles publient un compte rendu de chaque réunion. Il est gratuit."
  expect shapes_of(english, french) == "1-2 1-1"
  expect shapes_of(french, english) == "2-1 1-1"
}

test "figures show which of several like sentences is missing" {
  english =
    "Cod is limited to 1,500 tonnes.\nEel is limited to 2,750 tonnes.\nRay is limited to 90 tonnes."
  french = "Le cabillaud : 1 500 tonnes.\nLa raie est limitée à 90 tonnes."
  expect shapes_of(english, french) == "1-1 1-0 1-1"
}

test "article numbers show which article is missing" {
  english = "Article I\nShips may pass.\nArticle II\nShips may stop.\nArticle III\nShips may fish."
  french = "Article premier\nIls peuvent passer.\nArticle III\nIls peuvent pêcher."
  expect shapes_of(english, french) == "1-1 1-1 1-0 1-0 1-1 1-1"
}

test "the example's omitted sentence isn't hidden inside its neighbor's pairing" {
  shapes = shapes_of(example_english, example_french)
  expect shapes == "1-1 1-1 1-1 1-1 1-2 1-1 1-1 1-1 1-1 1-1 1-1 1-0 1-1 1-1 1-1 1-1 1-1"
}

test "sentences aren't scattered over articles that the other text lacks" {
  english =
    "Article 1\nShips may pass freely. Ships may stop there.\nArticle 2\nNo net is. No rod is."
  french = "Article 1\nIls y passent libres. Ils peuvent y rester."
  expect shapes_of(english, french) == "1-1 1-1 1-1 1-0 1-0 1-0"
}

test "the sentences of a renumbered article are still paired" {
  english = "Article 7\nShips may pass freely. They pay nothing for the use of the lights."
  french = "Article 8\nLes navires passent. Ils ne paient rien pour l'usage des phares."
  expect shapes_of(english, french).ends_with(" 1-1 1-1")
}

test "a much shorter script is paired too" {
  english = "Article 1\nThe Parties shall meet every year in Geneva. They shall publish a record.\n"
    + "Article 2\nAny Party may withdraw by giving 90 days' notice."
  chinese =
    "第一条\n缔约方每年在日内瓦举行会议。应公布记录。\n第二条\n任何缔约方可提前90天通知退出。"
  expect shapes_of(english, chinese) == "1-1 1-1 1-1 1-1 1-1"
}

test "every sentence stands alone if the other text is empty" {
  expect shapes_of("One. Two.", "") == "1-0 1-0" and shapes_of("", "Un.") == "0-1"
  expect shapes_of("", "") == ""
}

test "the shapes cover any two texts" (left: Text, right: Text) {
  (a, b) = (read_clues(left), read_clues(right))
  shapes = aligned(a, b)
  expect shapes.sum(s => s.left) == a.size and shapes.sum(s => s.right) == b.size
}

test "a long treaty is paired although one text lacks more than the search's radius" {
  var rng = random.new(7), left = List<Clues>(), right = List<Clues>()
  for n in 0..1000 {
    length = 40 + rng.below(200)
    figures: List<Text> = if n % 5 == 0 { ["{n}"] } else { [] }
    left.push(Clues { length, figures, article: none, starts_line: true })
    translated = length * (110 + rng.below(20)) / 100
    if n < 300 or n > 700 { right.push(Clues { ..left[n], length: translated }) }
  }

  shapes = aligned(left, right)
  expect shapes.size == 1000
  expect shapes[..296].all(s => s.right == 1) and shapes[705..].all(s => s.right == 1)
}
