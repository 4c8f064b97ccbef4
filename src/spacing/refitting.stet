// Deleted sentences keep their own spacing through a change in another program, but they have to
// fit the lines that it has left around them. In the examples, · is a space, → a tab and ¶ a line
// break, and a deleted sentence is in brackets.
import ../alignment { Place }
import ../prose { Level, level, line_breaks, starts_line }
import ./gaps { Gap }
import ./spaces { End, narrower, widened }

// What lies between two sentences that the other program kept, or between one and a margin.
pub data Stretch {
  // The gaps that were there, and the sentences between those, which it deleted.
  was: List<Gap>,
  deleted: [Place],
  // The gaps that are there now, with an added sentence between each two.
  now: List<Text>,
  is_above_reworded: Bool,
  is_below_reworded: Bool,
} where was.size == deleted.size + 1 and now.size > 0

pub fn Stretch.has_deleted(self) -> Bool { @deleted.size + @was[0].deleted.size > 0 }

// Returns the gap that has all the stretch's deleted sentences, and how many added ones it follows.
// `paragraph_break` stands in for a margin that no longer is one.
pub fn Stretch.refitted(self, paragraph_break: Str) -> (Gap, Size) {
  claim result.0.side == @was[0].side

  var gap = Gap.joining(@was, @deleted), inner = copy @now
  if gap.above is none { inner[0] = paragraph_break }
  if gap.below is none { inner[inner.size - 1] = paragraph_break }

  at = best_place(gap, inner)
  gap.space = @now[at]
  (follows_added, precedes_added) = (at > 0, at < inner.size - 1)
  if follows_added { set_off(edit gap, :ending, inner[..at], inner[at]) }
  if precedes_added { set_off(edit gap, :opening, inner[at + 1..], inner[at]) }
  if follows_added or @has_new_line_edge(gap, :ending) { take_line_edge(edit gap, :ending) }
  if precedes_added or @has_new_line_edge(gap, :opening) { take_line_edge(edit gap, :opening) }
  if gap.is_margin() { @take_new_margin(edit gap) } else { @take_new_breaks(edit gap) }
  (gap, at)
}

// Deleted sentences need a gap that has room for their own breaks. If they end the line or the
// paragraph above, it's the first that ends that, and otherwise the last.
fn best_place(gap: Gap, spaces: [Text]) -> Size {
  // A margin ends a paragraph, but needs no room.
  var own = gap.parts.map(part => level(part))
  bottom: Level = if gap.below is none { :new_paragraph } else { own[own.size - 1] }
  top: Level = if gap.above is none { :new_paragraph } else { own[0] }
  if gap.below is none { _ = own.pop() }
  if gap.above is none { _ = own.remove(0) }

  needed = own.max_by(each => Int(each)) else :same_line
  levels = spaces.map(space => level(space))
  if not top.is_at_least(bottom)
      and levels.find_where(each => each.is_at_least(needed) and not top.is_at_least(each))
        is some(at) {
    return at
  }

  levels.find_last_where(each => each.is_at_least(needed)) else levels.size - 1
}

// The gap is now at this end of an added sentence, and `beyond` has the spaces from there to the
// deleted sentences' old neighbor. `home` is the space that the gap has, or that stands in for it.
fn set_off(edit gap: Gap, end: End, beyond: [Text], home: Str) {
  n = gap.part_number(end)

  // A deleted sentence doesn't join a line that its old neighbor isn't on. If `One.·[Old.]·Six.`
  // has become `One.¶New.¶Six.` and Old. goes below New., it's then `New.¶[Old.]·Six.`
  if gap.sentence(end) is not none {
    widest = beyond.max_by(space => line_breaks(space)) else panic("an added sentence has a space")
    gap.parts[n] = widened(gap.parts[n], narrower(widest, home))
    return
  }

  // One that had a margin keeps just its own line's edge of that, so `→[Old.]` becomes
  // `New.¶→[Old.]`
  gap.parts[n] = if starts_line(home) { end.other().with_on_line(home, gap.parts[n]) } else { home }

  // It's no margin any more. The added sentence has no place yet, so a deleted one stands for it.
  if end is :opening { gap.below = gap.neighbor(end) } else { gap.above = gap.neighbor(end) }
}

// Says whether the other program changed the tail above the gap, or the indent below it. What a
// deletion leaves beside an untouched sentence is taken to be the deleted sentence's.
fn Stretch.has_new_line_edge(self, gap: Gap, end: End) -> Bool {
  was = @was[if end is :opening { @was.size - 1 } else { 0 }]
  is_reworded = if end is :opening { @is_below_reworded } else { @is_above_reworded }
  (@deleted.is_empty() or is_reworded)
    and was.is_at_line_edge()
    and end.on_line(was.space) != end.on_line(gap.space)
}

// A sentence that ends or begins its own line keeps the tail or the indent that the file gives it.
// If `One.¶[Old.]¶Six.` has become `One.→¶Six.`, it's then `One.→¶[Old.]¶Six.`
fn take_line_edge(edit gap: Gap, end: End) {
  n = gap.part_number(end)
  if gap.sentence(end) is not none and starts_line(gap.parts[n]) and gap.is_at_line_edge() {
    gap.parts[n] = end.with_on_line(gap.parts[n], gap.space)
  }
}

// Line breaks that no deletion could have left are the other program's own. They go in the last of
// the widest parts, so if `One.·[Old.]·Six.` has become `One.¶¶Six.`, it's then `One.·[Old.]¶¶Six.`
fn Stretch.take_new_breaks(self, edit gap: Gap) {
  if line_breaks(gap.space) <= @was.sum(each => line_breaks(each.space)) { return }

  most = gap.parts.map(part => line_breaks(part)).max()
  at = gap.parts.find_last_where(part => line_breaks(part) == most) else panic("a gap has a part")
  gap.parts[at] = widened(gap.parts[at], gap.space)
}

// A margin that the other program changed without deleting anything there is its own, but for the
// edge of the deleted sentence's line. If `One.¶[Old.]` has become `One.¶`, it's then
// `One.¶[Old.]¶`
fn Stretch.take_new_margin(self, edit gap: Gap) {
  if not @deleted.is_empty() { return }

  // This is the end of the text that the margin is at.
  end: End = if gap.above is none { :opening } else { :ending }
  was = @was[0]
  if was.sentence(end) is not none and end.off_line(was.space) != end.off_line(gap.space) {
    n = gap.part_number(end.other())
    gap.parts[n] = end.with_on_line(gap.space, gap.parts[n])
  }
}
