// Works out which sentences translate which, by the method of Gale and Church: each possible
// pairing has a cost, and dynamic programming finds the cheapest run of pairings that covers both
// texts.
import diff
import ./clues { Clues }

// How many sentences of each text a pairing takes.
pub data Shape { left: Size, right: Size }

// Costs are roughly negative logarithms of how likely something is in a true pairing.
table Step    | left: Size | right: Size | cost: F64 {
  one_to_one  | 1          | 1           | 0.0
  two_to_one  | 2          | 1           | 2.5
  one_to_two  | 1          | 2           | 2.5
  left_alone  | 1          | 0           | 4.5
  right_alone | 0          | 1           | 4.5
}

// For each character. It's well under Gale and Church's 6.8, since treaties are translated closely,
// and an omission that's taken for half of a long sentence would go unnoticed.
const length_variance = 2.5

const shared_figure_cost = -2.0
const unshared_figure_cost = 1.5
const same_article_cost = -6.0
const different_article_cost = 11.0  // More than leaving both headings alone.
const heading_with_prose_cost = 3.0
const other_article_cost = 1.5  // For each sentence. It's low, since a text may be renumbered.
const joined_lines_cost = 3.0
const line_start_mismatch_cost = 1.0

// How many sentences the search may stray from the line through the anchors. This keeps its time
// and memory in proportion to the texts' length.
const search_radius = 120

// Returns the shapes of the pairings, in order. `ratio` is from `length_ratio` of the whole texts.
pub fn align(left: [Clues], right: [Clues], ratio: F64) -> List<Shape> {
  claim result.sum(shape => shape.left) == left.size
  claim result.sum(shape => shape.right) == right.size

  rows = search(left, right, ratio)
  var shapes = List<Shape>(), i: Size = left.size, j: Size = right.size
  while i > 0 or j > 0 {
    invariant shapes.sum(shape => shape.left) + i == left.size
    invariant shapes.sum(shape => shape.right) + j == right.size

    step = rows[i].steps[j - rows[i].first]
    shapes.push(Shape { left: step.left, right: step.right })
    i -= step.left
    j -= step.right
  }

  shapes.reversed()
}

// How many characters the right text spends for each one of the left. The totals are skewed when
// one text lacks a passage, so they're one vote beside each anchor's, and 1 is another.
pub fn length_ratio(left: [Clues], right: [Clues]) -> F64 {
  (left_total, right_total) = (left.sum(each => each.length), right.sum(each => each.length))
  if left_total == 0 or right_total == 0 { return 1.0 }

  overall = F64(right_total) / F64(left_total)
  anchored = anchors(left, right)
    .filter(((i, _)) => left[i].article is none)
    .map(((i, j)) => F64(right[j].length) / F64(left[i].length))
  if anchored.is_empty() { return overall }

  votes = (anchored + [overall, 1.0]).sorted_by(vote => vote)
  votes[(votes.size - 1) / 2]
}

// Row i has the last step of the cheapest way to pair i sentences of the left with `first`,
// `first + 1` and so on of the right, and its total cost.
data Row { first: Size, steps: List<Step> = [], costs: List<F64> = [] }

fn search(left: [Clues], right: [Clues], ratio: F64) -> List<Row> {
  (left_twos, right_twos) = (in_twos(left), in_twos(right))
  (left_articles, right_articles) = (enclosing_articles(left), enclosing_articles(right))
  var rows = List<Row>()
  for i, (first, last) in windows(left, right) {
    rows.push(Row { first })
    for j in first..=last {
      var best = Step.one_to_one, best_cost = if i == 0 and j == 0 { 0.0 } else { F64.infinity() }
      for step in Step.all {
        if step.left > i or step.right > j { continue }

        from = rows[i - step.left]
        before = from.costs.get(j - step.right - from.first) else continue
        var cost = before + step.cost + match step {
          :one_to_one => match_cost(left[i - 1], right[j - 1], ratio)
          :two_to_one => match_cost(left_twos[i - 2], right[j - 1], ratio) + join_cost(left[i - 1])
          :one_to_two => match_cost(left[i - 1], right_twos[j - 2], ratio) + join_cost(right[j - 1])
          :left_alone | :right_alone => 0.0
        }

        if step.left > 0 and step.right > 0 {
          cost += F64(step.left + step.right)
            * enclosing_cost(left_articles[i - 1], right_articles[j - 1])
        }

        if cost < best_cost { (best, best_cost) = (step, cost) }
      }

      rows[i].steps.push(best)
      rows[i].costs.push(best_cost)
    }

    if i >= 2 { rows[i - 2].costs = [] }  // No step reaches back this far again.
  }

  rows
}

fn in_twos(text: [Clues]) -> List<Clues> {
  List.filled_by(max(text.size - 1, 0), at => text[at].followed_by(text[at + 1]))
}

fn enclosing_articles(text: [Clues]) -> List<Int?> {
  var articles = List<Int?>(), current: Int? = none
  for sentence in text {
    current = sentence.article else current
    articles.push(current)
  }

  articles
}

fn enclosing_cost(left: Int?, right: Int?) -> F64 {
  if left is some(a) and right is some(b) and a != b { other_article_cost } else { 0.0 }
}

fn match_cost(left: Clues, right: Clues, ratio: F64) -> F64 {
  length_cost(F64(left.length), F64(right.length) / ratio)
    + figure_cost(left.figures, right.figures)
    + article_cost(left.article, right.article)
    + if left.starts_line == right.starts_line { 0.0 } else { line_start_mismatch_cost }
}

// A translator splits a sentence within a paragraph, and seldom across two.
fn join_cost(second: Clues) -> F64 {
  if second.article is not none { return different_article_cost }
  if second.starts_line { joined_lines_cost } else { 0.0 }
}

// Past two standard deviations the cost grows more slowly, since free translations aren't that
// rare.
fn length_cost(a: F64, b: F64) -> F64 {
  deviations = (a - b).abs() / (length_variance * ((a + b) / 2.0 + 1.0)).sqrt()
  if deviations < 2.0 { deviations * deviations / 2.0 } else { 2.0 * deviations - 2.0 }
}

fn figure_cost(a: [Text], b: [Text]) -> F64 {
  var i = 0, j = 0, shared = 0
  while i < a.size and j < b.size {
    if a[i] == b[j] {
      (i, j, shared) = (i + 1, j + 1, shared + 1)
    } else if a[i] < b[j] {
      i += 1
    } else {
      j += 1
    }
  }

  F64(shared) * shared_figure_cost + F64(a.size + b.size - 2 * shared) * unshared_figure_cost
}

table article_cost(left: Int?, right: Int?) -> F64 {
  none    | none    => 0.0
  some(a) | some(b) => if a == b { same_article_cost } else { different_article_cost }
  _       | _       => heading_with_prose_cost
}

// Returns, for each row of the search, the first and last count of right sentences that it tries.
fn windows(left: [Clues], right: [Clues]) -> List<(Size, Size)> {
  var line = List<Int>(), from = (0, 0)
  for to in anchors(left, right) + [(left.size, right.size)] {
    for i in from.0..to.0 {
      line.push(from.1 + (i - from.0) * (to.1 - from.1) / (to.0 - from.0))
    }

    from = to
  }

  List.filled_by(left.size + 1, i => {
    first = if line.get(i - search_radius) is some(j) { max(j - search_radius, 0) } else { 0 }
    last = if line.get(i + search_radius) is some(j) { j + search_radius } else { right.size }
    (first, min(last, right.size))
  })
}

// Anchors are sentences whose article number or figures are found just once in each text, and in
// the same order. They only guide the search, so a false one does little harm.
fn anchors(left: [Clues], right: [Clues]) -> List<(Int, Int)> {
  (on_left, on_right) = (unique_landmarks(left), unique_landmarks(right))
  left_keys = on_left.keys().filter(key => on_right.has(key))
  right_keys = on_right.keys().filter(key => on_left.has(key))
  diff.items(left_keys, right_keys).filter_map(change => {
    :same(i, j) = change else return none
    (try on_left.get(left_keys[i]), try on_right.get(right_keys[j]))
  })
}

fn unique_landmarks(text: [Clues]) -> Map<Text, Int> {
  var positions = Map<Text, Int>(), repeated = Set<Text>()
  for at, sentence in text {
    key = if sentence.article is some(n) { "article {n}" } else { sentence.figures.join(" ") }
    if positions.has(key) or key.is_empty() { repeated.add(key) } else { positions[key] = at }
  }

  positions.retain((key, _) => not repeated.has(key))
  positions
}
