// Wherever a cell of the sheet or the feeding table is pressed, it's that cell which is picked.
import random { Rng }
import test_tabs { BoundingBox, BrowserTab, css }
import ./driver { cell, click_slowly, go_to, open_farm, press_each, today, type_keys }
import ./rules/farm { Entry, Farm, Movement }
import ./rules/feeding
import ./rules/fixtures { graded, small_farm }
import ./rules/layout

with test_tabs

// `frame` is the box that the cells are seen in.
table Grid | screen: Str | frame: Str {
  feeding  | "Farm"      | ".feeding-table .data-grid"
  sheet    | "Sheet"     | "#pens"
}

// The row and the column count from 1.
fn Grid.cell_at(self, row: Int, column: Int) -> Text {
  "{@frame} tr:nth-of-type({row}) td:nth-of-type({column})"
}

// Both grids are taller than a low window. What's above the sheet differs from cell to cell, since
// some have long explanations, and some a fast to end.
fn busy_farm() -> Farm {
  var farm = Farm { ..small_farm(today - 4), table: feeding.standard }
  for _ in 0..5 { layout.add_pen(edit farm) }
  for i in 0..60 {
    farm.movements.push(Movement { ..graded(today - i % 5, 100, 2300), id: 3 + i, to: 2 + i % 6 })
  }

  for edit pen in farm.pens {
    for day in today - 4..today + 16 by 2 { pen.set_entry(day, Entry { is_fasting: true }) }
  }

  farm
}

fn holds(box: BoundingBox, x: F64, y: F64) -> Bool {
  box.x <= x < box.x + box.width and box.y <= y < box.y + box.height
}

// Two times in three it's near an end, where a cell is partly hidden.
fn somewhere(edit dice: Rng, from: F64, to: F64) -> F64 {
  match dice.below(3) {
    0 => from + 2.0 + 20.0 * dice.float()
    1 => to - 2.0 - 20.0 * dice.float()
    else => from + (to - from) * dice.float()
  }
}

// A point in the cell that the selector finds, counted from the cell's corner.
data Spot { selector: Text, x: F64, y: F64 }

// Returns none if the point that it draws isn't clearly in one cell.
fn Grid.draw_spot(self, tab: BrowserTab, window_height: Int, edit dice: Rng) -> Spot? {
  frame = tab.bounding_box(css(@frame))
  heading = tab.bounding_box(css("{@frame} thead"))
  top = max(heading.y + heading.height, 0.0)
  bottom = min(frame.y + frame.height - 16.0, F64(window_height))
  if bottom - top < 50.0 { return none }

  boxes = tab.bounding_boxes(css("{@frame} td"))
  x = somewhere(edit dice, max(frame.x, boxes[0].x), frame.x + frame.width)
  y = somewhere(edit dice, top, bottom)
  at = try boxes.find_where(box => holds(box, x - 1.0, y - 1.0))
  if not holds(boxes[at], x + 1.0, y + 1.0) { return none }

  columns = boxes.count(box => box.y == boxes[0].y)
  selector = @cell_at(at / columns + 1, at % columns + 1)
  Spot { selector, x: x - boxes[at].x, y: y - boxes[at].y }
}

const is_open = ":has(input, select)"

fn has_just(tab: BrowserTab, spot: Spot, state: Str) -> Bool {
  tab.count(css("td{state}")) == 1 and tab.count(css("{spot.selector}{state}")) == 1
}

test "a click picks just the cell under it, and a double click opens that, however the page lies" {
  set_time_limit(5m)
  grid = each(Grid.all)
  (width, height) = each((1366, 768), (1120, 500), (820, 600), (375, 640))
  tab = open_farm(busy_farm(), width: width, height: height)
  go_to(tab, grid.screen)

  var dice = random.new(width), tried = 0
  while tried < 16 {
    tab.scroll_by(css(grid.frame), F64(dice.between(-150, 150)), F64(dice.between(-250, 250)))
    spot = grid.draw_spot(tab, height, edit dice) else continue
    if has_just(tab, spot, is_open) { continue }
    tried += 1

    tab.point_at(css(spot.selector), spot.x, spot.y)
    if dice.chance(0.5) {
      click_slowly(tab)
      expect tab.count(css("td{is_open}")) == 0
    } else {
      tab.double_click(css(spot.selector))
      expect has_just(tab, spot, is_open)
      if dice.chance(0.5) { tab.press("escape") }
    }

    expect has_just(tab, spot, "[aria-selected='true']")
  }
}

test "a click selects one cell, though the figure that it saves ends a notice above the sheet" {
  var farm = small_farm(today - 1)
  farm.pens[1].set_entry(today - 1, fixtures.fed(900, :mm9))
  tab = open_farm(farm)
  tab.resize(390, 844)
  tab.click(cell(0, "feed", -1))
  press_each(tab, "9 0 0")

  water = cell(0, "temperature", -1)
  before = tab.bounding_box(water).y
  tab.point_at(water, 20.0, 15.0)
  tab.pointer_down()
  test_tabs.wait(100ms)
  shift = before - tab.bounding_box(water).y
  expect shift > 30.0

  // The hand slips by a pixel.
  tab.point_at(water, 21.0, 15.0 + shift)
  tab.pointer_up()
  expect tab.texts(css("td[aria-selected='true']")) == ["10.0"]
}

// How far along a neighbor's side to press, so as to be just clear of the cell that it's beside.
fn near_edge(side: F64, offset: Int) -> F64 {
  if offset == 0 { side / 2.0 } else if offset > 0 { 2.0 } else { side - 2.0 }
}

fn press_spot(tab: BrowserTab, spot: Spot, is_finger: Bool) {
  if is_finger {
    tab.finger_down(css(spot.selector), spot.x, spot.y)
    tab.finger_up()
  } else {
    tab.point_at(css(spot.selector), spot.x, spot.y)
    click_slowly(tab)
  }
}

test "a press on any cell round an open one saves that, and picks the one that's pressed" {
  set_time_limit(5m)
  (grid, row, column) = each((Grid.sheet, 2, 2), (Grid.sheet, 5, 2), (Grid.feeding, 2, 3))
  (width, is_finger) = each((1024, true), (390, true), (1440, false))
  farm = Farm { ..small_farm(today - 4), table: feeding.standard }
  tab = open_farm(farm, width: width, height: 1400, has_touch: true)
  go_to(tab, grid.screen)
  opened = css(grid.cell_at(row, column))

  for i, (down, right) in [(1, 0), (-1, 0), (0, 1), (0, -1), (1, 1), (-1, -1)] {
    figure = if grid == :sheet { "{i + 1}" } else { "1.0{i}" }
    tab.click(opened)
    type_keys(tab, figure)

    selector = grid.cell_at(row + down, column + right)
    box = tab.bounding_box(css(selector))
    spot = Spot { selector, x: near_edge(box.width, right), y: near_edge(box.height, down) }
    press_spot(tab, spot, is_finger)
    expect tab.texts(opened) == [figure] and tab.count(css("td{is_open}")) == 0
    expect has_just(tab, spot, "[aria-selected='true']")
    test_tabs.wait(1s)
  }
}
