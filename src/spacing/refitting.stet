// Deleted sentences keep their own spacing through a change in another program, but they have to
// fit the lines that it has left around them.
import ../alignment { Place }
import ./gaps { Gap }
import ../prose { Level, level, line_breaks, starts_line }
import ./spaces as spacing { cut_indent, cut_tail, narrower, widened, with_indent, with_tail }

// What lies between two sentences that the other program kept, or between one and a margin.
pub data Stretch {
  // The gaps that were there, and the sentences between those, which it deleted.
  was: List<Gap>,
  deleted: [Place],
  // The gaps that are there now, with an added sentence between each two.
  now: List<Text>,
  is_above_reworded: Bool,
  is_below_reworded: Bool,
} where was.size == deleted.size + 1 and now.size > 0

pub fn Stretch.has_deleted(self) -> Bool { @deleted.size + @was[0].deleted.size > 0 }

// Returns the gap that has all the stretch's deleted sentences, and how many added ones it follows.
// `paragraph_break` stands in for a margin that no longer is one.
pub fn Stretch.refitted(self, paragraph_break: Str) -> (Gap, Size) {
  claim result.0.side == @was[0].side

  var gap = Gap.joining(@was, @deleted), inner = copy @now
  if gap.above is none { inner[0] = paragraph_break }
  if gap.below is none { inner[inner.size - 1] = paragraph_break }

  at = best_place(gap, inner)
  gap.space = @now[at]
  if at > 0 { set_off_above(edit gap, inner[..at], inner[at]) }
  if at < inner.size - 1 { set_off_below(edit gap, inner[at + 1..], inner[at]) }
  @keep_line_edges(edit gap, at)
  @keep_new_lines(edit gap)
  (gap, at)
}

// Deleted sentences need a gap that has room for their own breaks. If they end the line or the
// paragraph above, it's the first that ends that, and otherwise the last.
fn best_place(gap: Gap, spaces: [Text]) -> Size {
  own = gap.parts.map(part => level(part))
  (is_opening, is_ending, last) = (gap.above is none, gap.below is none, gap.deleted.size)

  // A margin ends a paragraph, but needs no room.
  top: Level = if is_opening { :new_paragraph } else { own[0] }
  bottom: Level = if is_ending { :new_paragraph } else { own[last] }
  (from, to) = (if is_opening { 1 } else { 0 }, if is_ending { last } else { last + 1 })
  needed = own[from..to].max_by(each => Int(each)) else :same_line
  if not top.is_at_least(bottom)
      and spaces.find_where(
        space => level(space).is_at_least(needed) and not top.is_at_least(level(space))
      ) is some(at) {
    return at
  }

  spaces.find_last_where(space => level(space).is_at_least(needed)) else spaces.size - 1
}

// Added sentences, with these spaces, now come between the deleted ones and their old neighbor.
// `home` is the gap that the deleted ones are in.
fn set_off_above(edit gap: Gap, spaces: [Text], home: Str) {
  own = gap.parts[0]
  gap.parts[0] = if gap.above is not none {
    widened(own, narrower(widest(spaces), home))
  } else if starts_line(home) {
    with_indent(home, own)
  } else {
    home
  }

  gap.above = gap.above else gap.deleted[0]
}

fn set_off_below(edit gap: Gap, spaces: [Text], home: Str) {
  last = gap.deleted.size
  own = gap.parts[last]
  gap.parts[last] = if gap.below is not none {
    widened(own, narrower(widest(spaces), home))
  } else if starts_line(home) {
    with_tail(home, own)
  } else {
    home
  }

  gap.below = gap.below else gap.deleted[last - 1]
}

fn widest(spaces: [Text]) -> Text {
  spaces.max_by(space => line_breaks(space)) else panic("an added sentence has a space")
}

// The tail above the gap and the indent below it belong to those lines. But what a deletion leaves
// beside an untouched sentence is taken to be the deleted sentence's.
fn Stretch.keep_line_edges(self, edit gap: Gap, at: Size) {
  (first, last) = (@was[0], @was[@was.size - 1])
  has_new_tail = (@deleted.is_empty() or @is_above_reworded)
    and first.is_at_line_edge()
    and cut_tail(first.space).0 != cut_tail(gap.space).0
  has_new_indent = (@deleted.is_empty() or @is_below_reworded)
    and last.is_at_line_edge()
    and cut_indent(last.space).1 != cut_indent(gap.space).1
  if not gap.is_at_line_edge() { return }

  if gap.above is not none and starts_line(gap.parts[0]) and (at > 0 or has_new_tail) {
    gap.parts[0] = with_tail(gap.parts[0], gap.space)
  }

  n = gap.deleted.size
  if gap.below is not none
      and starts_line(gap.parts[n])
      and (at < @now.size - 1 or has_new_indent) {
    gap.parts[n] = with_indent(gap.parts[n], gap.space)
  }
}

// Line breaks that no deletion could have left are the other program's own, and so is a margin that
// it changed without deleting anything there.
fn Stretch.keep_new_lines(self, edit gap: Gap) {
  (was, n) = (@was[0], gap.deleted.size)
  if gap.above is not none and gap.below is not none {
    if line_breaks(gap.space) <= @was.sum(each => line_breaks(each.space)) { return }

    most = gap.parts.map(part => line_breaks(part)).max()
    at = gap.parts.find_last_where(part => line_breaks(part) == most) else panic("a gap has a part")
    gap.parts[at] = widened(gap.parts[at], gap.space)
  } else if @deleted.is_empty() and was.below is not none and gap.above is none {
    if cut_indent(was.space).0 != cut_indent(gap.space).0 {
      gap.parts[0] = with_indent(gap.space, gap.parts[0])
    }
  } else if @deleted.is_empty() and was.above is not none and gap.below is none {
    if cut_tail(was.space).1 != cut_tail(gap.space).1 {
      gap.parts[n] = with_tail(gap.space, gap.parts[n])
    }
  }
}
