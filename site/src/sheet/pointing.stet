// What a mouse or a finger does on the sheet's cells: it picks one, selects a block or opens one.
import extra/data_table/cells { Cell }
import ./cursor
import ./typing

// The press in a cell from which the pointer is selecting others as it moves.
var selecting_from: PointerEvent? = none

// A hand may slip by this many pixels during a click.
const slip = 4.0

// A finger has no double click, so it opens a cell by tapping it when it's already current.
var is_second_tap = false

task end_selecting {
  run while @selecting_from is not none

  await Window.wait_for(["pointerup", "pointercancel", "blur"])
  @selecting_from = none
}

pub fn press(target: Cell, pointer: PointerEvent) {
  if pointer.button != 0 or typing.is_in(target) { return }
  typing.leave()
  @is_second_tap = pointer.touch and target == cursor.cell
  cursor.go_to(target, extend: pointer.shift)
  @selecting_from = if pointer.touch { none } else { pointer }
}

// A press can save a figure, which may move the sheet, so it's only a drag if the pointer has
// moved. This is for `on.mousemove`, since with `on.pointermove` the pressed cell would keep the
// pointer.
pub fn drag_to(target: Cell, pointer: PointerEvent) {
  start = @selecting_from else return
  moved = (pointer.client_x - start.client_x).abs() + (pointer.client_y - start.client_y).abs()
  if moved > slip { cursor.go_to(target, extend: true) }
}

// It waits for the click, since a press may turn out to begin a scroll.
pub fn open_if_second_tap() {
  if not @is_second_tap { return }
  @is_second_tap = false
  typing.begin(none)
}

pub fn cancel_tap() { @is_second_tap = false }
