// The sheet's current cell, and the block that's selected round it. A cell's column is its day, so
// the selection stays put when the sheet turns.
import extra/data_table/cells { Block, Cell, Move }
import ../book
import ../rules/entries { Measure }
import ../rules/units { Day }
import ./figures { Line }
import ./period

pub var shows_only_feed = false
pub live measures: List<Measure> = if @shows_only_feed { [:feed] } else { Measure.all }
pub live lines = figures.lines(book.farm.pens.size, @measures)

// The cursor is on today until it's moved.
var chosen: Cell? = none
var anchor: Cell? = none

pub live cell: Cell = within_sheet(@chosen else Cell { line: 0, column: book.today })
pub live block = Block.between(within_sheet(@anchor else @cell), @cell)
pub live line: Line = @lines[@cell.line]
pub live day: Day = Day(@cell.column)

// Undo or another tab can take away the pen or the days that the cursor was on.
fn within_sheet(wanted: Cell) -> Cell {
  Cell {
    line: min(wanted.line, @lines.size - 1),
    column: Int(wanted.column).clamp(book.fish.first, book.last_day),
  }
}

pub fn go_to(target: Cell, extend: Bool = false) {
  @anchor = if extend { @anchor else @cell } else { none }
  @chosen = target
  period.reveal_day(@day)
}

// It stays in its row.
pub fn go_to_day(which: Day) { go_to(Cell { ..@cell, column: which }) }

pub fn select_day(which: Day, extend: Bool) {
  from = if extend { (@anchor else @cell).column } else { Size(which) }
  @anchor = Cell { line: @lines.size - 1, column: from }
  @chosen = Cell { line: 0, column: which }
}

pub fn show_only_feed(is_only_feed: Bool) {
  (pen, which) = (@line.pen, @day)
  @shows_only_feed = is_only_feed
  go_to_feed(pen, which)
}

pub fn go_to_feed(pen: Size, which: Day) {
  go_to(Cell { line: pen * @measures.size, column: which })
}

// The cursor goes along, so that no button or key acts on a day that's out of sight.
pub fn turn_sheet(by_days: Int) {
  period.turn(by_days)
  go_to_day((@day + by_days).clamp(period.first, period.last))
}

pub fn go_to_today() {
  period.follow_today()
  go_to_day(book.today)
}

pub fn step(move: Move, extend: Bool = false) {
  corner = Cell { line: @lines.size - 1, column: book.last_day }
  var target = @cell.after(move, corner, @measures.size)

  // A jump goes to the edge of what's shown, and not to the end of the projection.
  if move is :start | :first { target.column = period.first }
  if move is :end | :last { target.column = period.last }
  go_to(target, extend: extend)
}

// Goes on to the next figure of the same round. The daily round skips the weights, so that the next
// pen's feed isn't taken for a sample, and a round of weighings skips all else.
pub fn step_along_round() {
  is_weighing = @line.measure == :weight
  below = @cell.line + 1
  next = @lines[below..].find_where(it => (it.measure == :weight) == is_weighing) else return
  go_to(Cell { ..@cell, line: below + next })
}

pub fn selected_lines() -> List<Line> { @lines[@block.top..@block.bottom + 1] }

pub fn selected_days() -> List<Day> {
  List.filled_by(@block.right - @block.left + 1, i => Day(@block.left + i))
}

pub fn id_of(which: Cell) -> HtmlName { "cell-{which.line}-{which.column}" }

pub fn scroll_into_view() { Window.scroll_into_view(id_of(@cell)) }
