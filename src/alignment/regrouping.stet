// Pairing sentences up, at first and by breaking, pinning or realigning. The claims show that this
// leaves each text reading as it did.
part of alignment

pub data PinInTheWay {}

// Gives each sentence of a pairing one of its own, with no partner and no pin.
pub fn Alignment.break_up(edit self, at: Size) {
  require at < @pairings.size
  claim regroups(old @pairings, @pairings) and has_same_texts(old self, self)

  spec count = (old @pairings)[at].left.size + (old @pairings)[at].right.size
  claim @pairings.size == (old @pairings).size - 1 + count
  claim every alone in @pairings[at..at + count] {
    alone.left.size + alone.right.size == 1 and not alone.is_pinned
  }

  // The other pairings keep their sentences, marks and pins.
  claim @pairings[..at] == (old @pairings)[..at]
  claim @pairings[at + count..] == (old @pairings)[at + 1..]

  pair = @pairings[at]
  shapes = List.filled(pair.left.size, Shape { left: 1, right: 0 })
    + List.filled(pair.right.size, Shape { left: 0, right: 1 })
  @pairings = spliced(@pairings, at, at + 1, cut(pair.left, pair.right, shapes))
  proof regrouping_is_harmless(old @pairings, @pairings)
}

// Makes one pinned pairing out of some sentences of a stretch of pairings, which `left` and `right`
// count from the stretch's start. What's left of the stretch on either side is paired afresh.
pub fn Alignment.pin_together(edit self, stretch: Span, left: Span, right: Span) {
  require stretch.end <= @pairings.size and (left.start < left.end or right.start < right.end)
  claim regroups(old @pairings, @pairings) and has_same_texts(old self, self)

  // Those sentences, and no others, make up the one pin of what the stretch has become.
  claim if succeeds {
    is_pinned_once(
      @pairings[stretch.start..@pairings.size - ((old @pairings).size - stretch.end)],
      left,
      right,
    )
  }

  // No other pin is disturbed.
  claim fails == (old @pairings)[stretch.start..stretch.end].any(pair => pair.is_pinned)
  claim if fails { self == old self }
  claim @pairings.first_items(stretch.start) == (old @pairings)[..stretch.start]
  claim @pairings.last_items((old @pairings).size - stretch.end) == (old @pairings)[stretch.end..]

  affected = @pairings[stretch.start..stretch.end]
  if affected.any(pair => pair.is_pinned) { fail PinInTheWay {} }

  middle = around_pin(
    sentences(affected, :left),
    sentences(affected, :right),
    left,
    right,
    @length_ratio(),
  )
  kept = with_acceptances(affected, middle)
  proof acceptances_keep_reading(middle, kept)
  proof acceptances_keep_pin(middle, kept, left, right)
  @pairings = spliced(@pairings, stretch.start, stretch.end, kept)
  proof regrouping_is_harmless(old @pairings, @pairings)
}

// Pairs each stretch between two pins afresh.
pub fn Alignment.realign(edit self) {
  claim regroups(old @pairings, @pairings) and has_same_texts(old self, self)
  claim pins(@pairings) == pins(old @pairings)

  ratio = @length_ratio()
  var done = Pairings(), start: Size = 0
  for at, pair in @pairings {
    // No pin has been passed since `start`.
    invariant start <= at and @pairings[start..at].all(between => not between.is_pinned)

    // `done` regroups everything before `start`, with the same pins.
    invariant regroups(@pairings[..start], done) and pins(done) == pins(@pairings[..start])
    invariant accepts_nothing(@pairings[..start], done)

    if pair.is_pinned {
      stretch = paired_afresh(@pairings[start..at], ratio)
      proof stretch_keeps_pins(@pairings[..start], @pairings[start..at], done, stretch)
      done += stretch
      proof pin_stays_put(@pairings[..at], done, pair)
      done.push(pair)
      start = at + 1
    }
  }

  rest = paired_afresh(@pairings[start..], ratio)
  proof stretch_keeps_pins(@pairings[..start], @pairings[start..], done, rest)
  @pairings = done + rest
  proof regrouping_is_harmless(old @pairings, @pairings)
}

fn Alignment.length_ratio(self) -> F64 {
  aligner.length_ratio(
    clues_of(sentences(@pairings, :left)),
    clues_of(sentences(@pairings, :right)),
  )
}

fn paired_afresh(stretch: [Frozen<Pairing>], ratio: F64) -> Pairings {
  claim regroups(stretch, result) and result.all(pair => not pair.is_pinned)
  claim accepts_nothing(stretch, result)

  fresh = pair_up(sentences(stretch, :left), sentences(stretch, :right), ratio)
  kept = with_acceptances(stretch, fresh)
  proof acceptances_keep_reading(fresh, kept)
  kept
}

// `after` regroups `before`. A pairing that has come through that as it was keeps its acceptance.
fn with_acceptances(before: [Frozen<Pairing>], after: [Frozen<Pairing>]) -> Pairings {
  proved require after.all(pair => not pair.is_accepted)
  claim differ_only_in_acceptances(after, result) and accepts_nothing(before, result)

  (old_starts, new_starts) = (starts(before), starts(after))
  List.filled_by(after.size, at => {
    from = old_starts.partition_point(start => start < new_starts[at])
    if old_starts.get(from) == new_starts[at]
        and old_starts.get(from + 1) == new_starts[at + 1]
        and before[from].acceptance_covers(after[at]) {
      Frozen.of(after[at].with_acceptance(true))
    } else {
      after[at]
    }
  })
}

// How many sentences of each text come before each pairing, and then before the end.
fn starts(pairings: [Frozen<Pairing>]) -> List<(Int, Int)> {
  var found: List<(Int, Int)> = [(0, 0)]
  for at, pair in pairings {
    found.push((found[at].0 + pair.left.size, found[at].1 + pair.right.size))
  }

  found
}

fn around_pin(
  left: [Sentence],
  right: [Sentence],
  on_left: Span,
  on_right: Span,
  ratio: F64,
) -> Pairings {
  claim reads_as(result, :left, left) and reads_as(result, :right, right)
  claim is_pinned_once(result, on_left, on_right) and result.all(pair => not pair.is_accepted)

  pin = Pairing.of(
    left[on_left.start..on_left.end],
    right[on_right.start..on_right.end],
    is_pinned: true,
  )
  var pairings = pair_up(left[..on_left.start], right[..on_right.start], ratio)
  pairings.push(Frozen.of(pin))
  pairings + pair_up(left[on_left.end..], right[on_right.end..], ratio)
}

fn spliced(
  pairings: [Frozen<Pairing>],
  from: Size,
  to: Size,
  middle: [Frozen<Pairing>],
) -> Pairings {
  proved require from <= to <= pairings.size and regroups(pairings[from..to], middle)
  claim regroups(pairings, result) and result == pairings[..from] + middle + pairings[to..]
  claim if accepts_nothing(pairings[from..to], middle) { accepts_nothing(pairings, result) }

  // Join the head to the middle.
  proof regroupings_join(pairings[..from], pairings[from..to], pairings[..from], middle)

  // Then join those to the tail.
  proof regroupings_join(pairings[..to], pairings[to..], pairings[..from] + middle, pairings[to..])
  pairings[..from] + middle + pairings[to..]
}

// A changed sentence is judged by what it used to say, since that's what its partner translates.
fn clues_of(text: [Sentence]) -> List<Clues> {
  text.map(sentence => {
    words = if sentence.agreed is some(agreed) and not agreed.is_empty() {
      agreed
    } else {
      sentence.text
    }

    Clues.of(words, sentence.starts_line())
  })
}

fn pair_up(left: [Sentence], right: [Sentence], ratio: F64) -> Pairings {
  claim reads_as(result, :left, left) and reads_as(result, :right, right)
  claim result.all(pair => not pair.is_pinned and not pair.is_accepted)
  claim if left.all(s => s.agreed is none) and right.all(s => s.agreed is none) {
    reading(result, :left) == left and reading(result, :right) == right
  }

  pairings = cut(left, right, aligner.align(clues_of(left), clues_of(right), ratio))

  // If nothing has been changed, neither text has cause for a mark.
  proof no_change_no_cause(pairings, :left)
  proof no_change_no_cause(pairings, :right)
  pairings
}

fn cut(left: [Sentence], right: [Sentence], shapes: [Shape]) -> Pairings {
  proved require shapes.sum(s => s.left) == left.size and shapes.sum(s => s.right) == right.size
  claim reads_as(result, :left, left) and reads_as(result, :right, right)
  claim result.all(pair => not pair.is_pinned and not pair.is_accepted)
  claim result.size == shapes.size and every k, shape in shapes {
    result[k].left.size == shape.left and result[k].right.size == shape.right
  }

  var pairings = Pairings(), i: Size = 0, j: Size = 0
  for at, shape in shapes {
    invariant i == shapes[..at].sum(s => s.left) and j == shapes[..at].sum(s => s.right)
    invariant reads_as(pairings, :left, left[..i]) and reads_as(pairings, :right, right[..j])

    pairings.push(Frozen.of(Pairing.of(left[i..i + shape.left], right[j..j + shape.right])))
    i += shape.left
    j += shape.right
  }

  pairings
}
