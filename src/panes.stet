// Lays the pairings out in two panes. Both sides of a pairing start on the same row, and there's
// one scroll position, so the panes can't drift apart.
import extra/tui { Frame, Run, Style }
import ./alignment { Alignment, Place }
import ./pairing { Pairing, Sentence, Side }
import ./prose

pub type Direction = forward | backward

// A pairing, and a row within it.
type Position = (Size, Size)

pub data Viewport {
  top: Position = (0, 0),
  columns: Size = 0,
  rows: Size = 0,
  // Turning a page switches this off, so that a sentence taller than the screen can be read.
  follows_cursor: Bool = true,
}

const margin = 2
const gutter = 5

// One row of one pane. `index` says which of the pairing's sentences it's from.
data Line { index: Size, runs: List<Run> }

// The rows of one pairing. `lead` is 1 if a blank row comes first, between paragraphs.
data Block { lead: Size, left: List<Line>, right: List<Line> }

fn Block.on(self, side: Side) -> [Line] {
  if side is :left { @left } else { @right }
}

fn Block.height(self) -> Size { @lead + max(@left.size, @right.size) }

fn Viewport.pane_width(self) -> Size { max((@columns - gutter) / 2, margin + 1) }

pub fn Viewport.pane_start(self, side: Side) -> Size {
  if side is :left { 0 } else { @pane_width() + gutter }
}

fn Viewport.block(self, pair: Pairing) -> Block {
  width = @pane_width() - margin
  starts_paragraph = [pair.left.first(), pair.right.first()].any(first => {
    first is some(sentence) and prose.line_breaks(sentence.space) > 1
  })

  Block {
    lead: if starts_paragraph { 1 } else { 0 },
    left: lines(pair.left, width),
    right: lines(pair.right, width),
  }
}

fn lines(sentences: [Sentence], width: Size) -> List<Line> {
  if sentences.is_empty() {
    return [Line { index: 0, runs: [Run { text: "(no partner)", style: Style { dim: true } }] }]
  }

  var all = List<Line>()
  for index, sentence in sentences {
    for runs in tui.wrap(styled(sentence), width) { all.push(Line { index, runs }) }
  }

  all
}

fn styled(sentence: Sentence) -> List<Run> { [Run { text: prose.wording(sentence.text) }] }

// Returns the position that many rows on, or back if it's negative, stopping at either end.
fn Viewport.moved(self, paired: Alignment, from: Position, by: Int) -> Position {
  var at = from.0, row: Int = from.1 + by
  while row < 0 and at > 0 {
    at -= 1
    row += @block(paired.pairings[at]).height()
  }

  loop {
    height = @block(paired.pairings[at]).height()
    if row < height or at + 1 == paired.pairings.size { return (at, row.clamp(0, height - 1)) }
    row -= height
    at += 1
  }
}

// Takes the screen's size, and scrolls as little as it takes to show the cursor's pairing. If
// that's too tall, it shows the cursor's sentence.
pub fn Viewport.fit(edit self, paired: Alignment, cursor: Place, columns: Size, rows: Size) {
  (@columns, @rows) = (columns, rows)
  pair = paired.pairings.get(cursor.at) else return
  @top = @moved(paired, (min(@top.0, paired.pairings.size - 1), @top.1), 0)
  if not @follows_cursor { return }

  block = @block(pair)
  var first = 0, last = block.height() - 1
  if block.height() > rows {
    own = block.on(cursor.side)
    first = block.lead + own.count(line => line.index < cursor.index)
    last = block.lead + own.count(line => line.index <= cursor.index) - 1
  }

  lowest = @moved(paired, (cursor.at, last), 1 - rows)
  if @top < lowest { @top = lowest }
  if @top > (cursor.at, first) { @top = (cursor.at, first) }
}

// Scrolls by a screen, and returns the place that's then at the top of this side.
pub fn Viewport.turn_page(edit self, paired: Alignment, direction: Direction, side: Side) -> Place {
  if paired.pairings.is_empty() { return Place { at: 0, side } }

  step = max(@rows - 1, 1)
  @top = @moved(paired, @top, if direction is :forward { step } else { -step })
  @follows_cursor = false
  block = @block(paired.pairings[@top.0])
  own = block.on(side)
  Place { at: @top.0, side, index: own[(@top.1 - block.lead).clamp(0, own.size - 1)].index }
}

pub fn Viewport.draw(self, edit frame: Frame, paired: Alignment, cursor: Place) {
  var at = @top.0, row = -@top.1
  while row < frame.rows and paired.pairings.get(at) is some(pair) {
    block = @block(pair)
    start = row + block.lead
    row += block.height()
    for side in Side.all {
      for offset, line in block.on(side) {
        is_current = Place { at, side, index: line.index } == cursor
        runs = line.runs.map(run => {
          Run { ..run, style: Style { ..run.style, bold: at == cursor.at, reverse: is_current } }
        })

        frame.put_row(@pane_start(side) + margin, start + offset, runs)
      }
    }

    frame.put(@pane_width(), start, " ─── ", Style { dim: true })
    for below in start + 1..row {
      frame.put(@pane_width(), below, "  │  ", Style { dim: true })
    }

    at += 1
  }
}
