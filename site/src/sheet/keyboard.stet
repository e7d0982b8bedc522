// What the keys do on the sheet while no cell is open. An open cell's keys are in typing.stet.
import extra/data_table/cells
import ./clipboard
import ./commands
import ./cursor
import ./typing

// Returns whether the key meant something to the grid.
pub fn press(key: KeyEvent) -> Bool {
  is_command = key.ctrl or key.meta
  if cells.move_for(key.key, is_command, false) is some(move) {
    cursor.step(move, extend: key.shift)
    cursor.scroll_into_view()
    return true
  }

  if is_command and key.key == "c" {
    clipboard.copy_block()
    return true
  }

  if is_command or key.alt { return false }
  match key.key {
    "Enter" | "F2" => typing.begin(none)
    "Delete" | "Backspace" => commands.clear()
    "f" | "F" => commands.toggle_fasting()
    "p" | "P" => commands.confirm_rations()
    else => {
      if key.key.size != 1 or key.key[0] is not ('0'..='9' | '-' | ',' | '.') { return false }
      typing.begin(key.key)
    }
  }

  true
}
