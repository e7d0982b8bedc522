// The field in which a cell's figure is typed.
import extra/data_table/cells { Cell }
import extra/data_table/clipboard_text
import widgets/toasts
import ../book
import ../rules/entries
import ../rules/units { Day }
import ../rules/words
import ./clipboard
import ./commands
import ./cursor
import ./figures { Line }
import ./period

// It has its own line and day, so that the text can't land in a cell that the cursor has moved to.
// The name tells whether another tab has put a different pen in that line.
data Draft { line: Line, pen_name: Text, day: Day, original: Text }

var draft: Draft? = none
var text = ""

pub fn is_in(cell: Cell) -> Bool {
  @draft is some(draft) and draft.day == cell.column and cursor.lines.get(cell.line) == draft.line
}

// Opens the current cell, with the key that was pressed or else with what's recorded there.
pub fn begin(first_key: Str?) {
  if is_in(cursor.cell) { return }
  period.reveal_day(cursor.day)
  pen = book.farm.pens[cursor.line.pen]
  entry = pen.entry(cursor.day)
  is_fasting = cursor.line.measure == :feed and entry.is_fasting and entry.meal is none
  original = if is_fasting {
    Text(entries.fasting_word)
  } else {
    figures.recorded_text(cursor.line.measure, entry)
  }

  @text = first_key else original
  @draft = Draft { line: cursor.line, pen_name: pen.name, day: cursor.day, original }
}

// Keeps what was typed if it can, and closes the field either way.
pub fn leave() {
  _ = keep()
  @draft = none
}

// Returns false if the text was refused.
fn keep() -> Bool {
  open = @draft else return true
  if @text == open.original { return true }
  not still_has_its_pen(open, @text) or commands.write_cell(open.line, open.day, @text)
}

// If it hasn't, this says that `what` is lost.
fn still_has_its_pen(open: Draft, what: Str) -> Bool {
  if book.farm.pens.get(open.line.pen)?.name == open.pen_name { return true }
  toasts.show("Another tab has changed the pens, so {what} wasn't recorded.", kind: :error)
  false
}

// Several cells go in as if the field weren't open. One is left to the field.
fn paste(event: TextEvent) {
  open = copy @draft else return
  if clipboard_text.read(event.text).sum(row => row.size) <= 1 { return }
  event.prevent_default()
  close()
  if not still_has_its_pen(open, "the paste") { return }

  // A cursor that was never moved has gone on to the new day at midnight.
  if cursor.day != open.day { cursor.go_to_day(open.day) }
  clipboard.paste(event.text)
  cursor.scroll_into_view()
}

fn close() {
  @draft = none
  Window.focus("pens")
}

fn press(key: KeyEvent) {
  if key.key is not ("Escape" | "Enter" | "Tab" | "ArrowUp" | "ArrowDown") { return }
  key.prevent_default()
  if key.key != "Escape" and not keep() { return }
  close()

  match key.key {
    "Enter" => if key.shift { cursor.step(:up) } else { cursor.step_along_round() }
    "Tab" => cursor.step(if key.shift { :back } else { :forward })
    "ArrowUp" => cursor.step(:up)
    "ArrowDown" => cursor.step(:down)
    else => {}
  }

  cursor.scroll_into_view()
}

pub view Editor(placeholder: Str) {
  open = @draft else return
  pen = book.farm.pens.get(open.line.pen) else return

  <input
    class="editor"
    aria-label="{pen.name}, {open.line.measure.label}, {words.day(open.day)}"
    inputmode="decimal"
    enterkeyhint="next"
    autocomplete="off"
    autofocus
    placeholder={placeholder}
    value={edit @text}
    on.keydown={press(event)}
    on.paste={paste(event)}
    on.blur={leave()}
  />
}
