// The changes that are made through the sheet's cells. Each is one step for Undo.
import ../book
import ../rules/entries
import ../rules/farm { Farm }
import ../rules/units { Day }
import ./cursor
import ./figures { Line }

// Returns false, and says why, if the text is refused.
pub fn enter(line: Line, day: Day, text: Str) -> Bool {
  book.try_change(farm => write(edit farm, line, day, text))
}

pub fn clear() {
  book.try_change(farm => {
    for line in cursor.selected_lines() {
      for day in cursor.selected_days() { write(edit farm, line, day, "") }
    }
  })
}

fn write(edit farm: Farm, line: Line, day: Day, text: Str) {
  shown = book.fish.on(day)[line.pen]
  entry = entries.typed(farm.pens[line.pen].entry(day), line.measure, text, shown, day, book.today)
  farm.pens[line.pen].set_entry(day, entry)
}
