// Copies the sheet's selected block for a spreadsheet, and pastes cells from one.
import extra/data_table/cells
import extra/data_table/clipboard_text
import widgets/toasts
import ../book
import ../rules/checked
import ../rules/entries
import ../rules/farm { Farm }
import ../rules/refusal { refuse }
import ../rules/units { Day }
import ./commands
import ./cursor
import ./figures

pub action copy_block() {
  skip if running

  days = cursor.selected_days()
  rows = cursor.selected_lines().map(line => {
    days.map(day => figures.at(book.farm, line, day, book.fish, book.today).copied())
  })

  if not await Clipboard.write(clipboard_text.write(rows)) {
    toasts.show("This browser wouldn't copy the cells.", kind: :error)
  }
}

// The whole paste is one step for Undo, and one refused cell refuses it all.
pub fn paste(text: Str) {
  if text.is_empty() { return }
  block = cursor.block
  lines = List.filled_by(cursor.lines.size - block.top, i => Size(block.top + i))
  room = book.last_day - block.left + 1
  (height, width) = (block.bottom - block.top + 1, block.right - block.left + 1)
  book.try_change(farm => {
    rows = cells.paste(clipboard_text.read(text), lines, room, height, width)
      else refuse("That has more cells than there's room for, so nothing was pasted.")
    for row in rows {
      line = cursor.lines[row.row]
      for i, pasted in row.texts {
        if pasted.starts_with(figures.estimate_mark) { continue }
        day: Day = block.left + i
        commands.change_entry(edit farm, line.pen, day, (entry, shown) => {
          entries.pasted(entry, line.measure, pasted, shown, day, book.today)
        })
      }
    }

    size_new_feed(edit farm)
  })
}

// A paste changes how the fish grew, so its feed gets the sizes that follow from all of it. Feed
// that replaces more than 0 kg keeps that size. A size has no effect on growth, so one pass is
// enough.
fn size_new_feed(edit farm: Farm) {
  fish = checked.project(farm, book.today, book.today).fish
  for index, edit pen in farm.pens {
    for day, edit entry in pen.entries {
      before = book.farm.pens[index].entry(day)
      is_new = entry.meal != before.meal and before.feed_given() is none
      if is_new and edit entry.meal is some(meal) {
        meal.pellet = fish.on(day)[index].ration.pellet
      }
    }
  }
}
