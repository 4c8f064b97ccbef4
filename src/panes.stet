// Lays the pairings out in two panes. Both sides of a pairing start on the same row, and there's
// one scroll position, so the panes can't drift apart.
import diff
import extra/tui { Frame, Run, Style }
import ./alignment { Alignment, Place }
import ./figures { Figure }
import ./outstanding
import ./pairing { Pairing, Sentence, Side }
import ./prose

pub type Direction = forward | backward

// A pairing, and a row within it.
type Position = (Size, Size)

pub data Viewport {
  top: Position = (0, 0),
  columns: Size = 0,
  rows: Size = 0,
  // Turning a page switches this off, so that a sentence taller than the screen can be read.
  follows_cursor: Bool = true,
}

const margin = 3
const gutter = 5

const marked_style = Style { color: :yellow }
const pinned_style = Style { color: :green }
const changed_style = Style { color: :cyan }

// One row of one pane. `index` says which of the pairing's sentences it's from.
data Line { index: Size, runs: List<Run> }

// The rows of one pairing. `lead` is 1 if a blank row comes first, between paragraphs.
data Block { lead: Size, left: List<Line>, right: List<Line> }

fn Block.on(self, side: Side) -> [Line] {
  if side is :left { @left } else { @right }
}

fn Block.height(self) -> Size { @lead + max(@left.size, @right.size) }

fn Viewport.pane_width(self) -> Size { max((@columns - gutter) / 2, margin + 1) }

fn Viewport.pane_start(self, side: Side) -> Size {
  if side is :left { 0 } else { @pane_width() + gutter }
}

pub fn Viewport.text_width(self) -> Size { @pane_width() - margin }

pub fn Viewport.text_start(self, side: Side) -> Size { @pane_start(side) + margin }

fn Viewport.block(self, pair: Pairing) -> Block {
  width = @text_width()
  starts_paragraph = [pair.left.first(), pair.right.first()].any(first => {
    first is some(sentence) and prose.starts_paragraph(sentence.space)
  })

  Block {
    lead: if starts_paragraph { 1 } else { 0 },
    left: lines(pair, :left, width),
    right: lines(pair, :right, width),
  }
}

fn lines(pair: Pairing, side: Side, width: Size) -> List<Line> {
  sentences = pair.on(side)
  if sentences.is_empty() {
    return [Line { index: 0, runs: [Run { text: "(no partner)", style: Style { dim: true } }] }]
  }

  var all = List<Line>()
  for index, unmatched in pair.unmatched(side) {
    shown = picked_out(styled(sentences[index]), unmatched, figure_color(pair))
    for runs in tui.wrap(shown, width) { all.push(Line { index, runs }) }
  }

  all
}

// A changed sentence has its new words underlined, and a deleted one is struck out.
fn styled(sentence: Sentence) -> List<Run> {
  if sentence.is_deleted() {
    struck = Run {
      text: prose.wording(sentence.agreed else ""),
      style: Style { dim: true, strike: true },
    }

    return [Run { text: "(deleted) ", style: changed_style }, struck]
  }

  text = prose.wording(sentence.text)
  agreed = sentence.agreed
    else return [Run { text, style: if sentence.is_marked { marked_style } else { Style {} } }]
  diff.words(prose.wording(agreed), text).filter(part => part.kind != :removed).map(part => {
    Run { text: part.text, style: Style { ..changed_style, underline: part.kind == :added } }
  })
}

pub fn figure_color(pair: Pairing) -> tui.Color {
  if pair.is_accepted { :green } else { :red }
}

// Colors the figures in a sentence's runs. One figure may lie in several runs, if a part of it is
// new.
fn picked_out(runs: [Run], figures: [Figure], color: tui.Color) -> List<Run> {
  var parts = List<Run>(), waiting = figures, at = 0
  for run in runs {
    (start, end) = (at, at + run.text.size)
    while at < end {
      var stop = end, style = run.style
      if waiting.first() is some(figure) {
        is_inside = figure.start <= at
        stop = min(end, if is_inside { figure.end() } else { figure.start })
        if is_inside { style = Style { ..style, color, italic: true } }
        if stop == figure.end() { waiting = waiting[1..] }
      }

      parts.push(Run { text: run.text[at - start..stop - start], style })
      at = stop
    }
  }

  parts
}

// Returns the position that many rows on, or back if it's negative, stopping at either end.
fn Viewport.moved(self, paired: Alignment, from: Position, by: Int) -> Position {
  var at = from.0, row: Int = from.1 + by
  while row < 0 and at > 0 {
    at -= 1
    row += @block(paired.pairings[at]).height()
  }

  loop {
    height = @block(paired.pairings[at]).height()
    if row < height or at + 1 == paired.pairings.size { return (at, row.clamp(0, height - 1)) }
    row -= height
    at += 1
  }
}

// Takes the screen's size, and scrolls as little as it takes to show the cursor's pairing. If
// that's too tall, it shows the cursor's sentence.
pub fn Viewport.fit(edit self, paired: Alignment, cursor: Place, columns: Size, rows: Size) {
  (@columns, @rows) = (columns, rows)
  pair = paired.pairings.get(cursor.at) else return
  @top = @moved(paired, (min(@top.0, paired.pairings.size - 1), @top.1), 0)
  if not @follows_cursor { return }

  block = @block(pair)
  var first = 0, last = block.height() - 1
  if block.height() > rows {
    own = block.on(cursor.side)
    first = block.lead + own.count(line => line.index < cursor.index)
    last = block.lead + own.count(line => line.index <= cursor.index) - 1
  }

  lowest = @moved(paired, (cursor.at, last), 1 - rows)
  if @top < lowest { @top = lowest }
  if @top > (cursor.at, first) { @top = (cursor.at, first) }
}

// Scrolls by a screen, and returns the place that's then at the top of this side.
pub fn Viewport.turn_page(edit self, paired: Alignment, direction: Direction, side: Side) -> Place {
  if paired.pairings.is_empty() { return Place { at: 0, side } }

  step = max(@rows - 1, 1)
  @top = @moved(paired, @top, if direction is :forward { step } else { -step })
  @follows_cursor = false
  block = @block(paired.pairings[@top.0])
  own = block.on(side)
  Place { at: @top.0, side, index: own[(@top.1 - block.lead).clamp(0, own.size - 1)].index }
}

pub fn Viewport.draw(self, edit frame: Frame, paired: Alignment, cursor: Place, picks: [Place]) {
  var at = @top.0, row = -@top.1
  while row < frame.rows and paired.pairings.get(at) is some(pair) {
    block = @block(pair)
    start = row + block.lead
    row += block.height()
    for side in Side.all {
      for offset, line in block.on(side) {
        place = Place { at, side, index: line.index }
        if offset == 0 or block.on(side)[offset - 1].index != line.index {
          margin_flags = flags(pair.on(side).get(line.index), picks.has(place))
          frame.put_row(@pane_start(side), start + offset, margin_flags)
        }

        runs = line.runs.map(run => {
          Run {
            ..run,
            style: Style { ..run.style, bold: at == cursor.at, reverse: place == cursor },
          }
        })

        frame.put_row(@text_start(side), start + offset, runs)
      }
    }

    link = link_between(pair)
    frame.put_row(@pane_width(), start, [link])
    for below in start + 1..row { frame.put(@pane_width(), below, "  │  ", link.style) }
    at += 1
  }
}

// What the margin says about a sentence, so that nothing depends on color.
fn flags(sentence: Sentence?, is_picked: Bool) -> List<Run> {
  shown = sentence else return []
  [
    Run { text: if shown.is_marked { "!" } else { " " }, style: marked_style },
    Run { text: if shown.is_changed() { "*" } else { " " }, style: changed_style },
    Run { text: if is_picked { "+" } else { " " }, style: pinned_style },
  ]
}

fn link_between(pair: Pairing) -> Run {
  line = if pair.is_pinned { "═" } else { "─" }
  if pair.needs_review() { return Run { text: " {line}!{line} ", style: marked_style } }
  if pair.has_figures_to_settle() {
    return Run {
      text: if pair.is_pinned { "═─#─═" } else { " ─#─ " },
      style: Style { color: :red },
    }
  }

  if outstanding.is_outstanding(pair) { return Run { text: " ─?─ ", style: Style { color: :red } } }
  Run {
    text: " {line.repeat(3)} ",
    style: if pair.is_pinned { pinned_style } else { Style { dim: true } },
  }
}
