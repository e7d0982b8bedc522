// The changes that are made through the sheet's cells. Each is one step for Undo.
import extra/data_table/cells
import extra/data_table/clipboard_text
import widgets/toasts
import ../book
import ../rules/checked
import ../rules/entries
import ../rules/farm { Farm }
import ../rules/refusal { refuse }
import ../rules/units { Day }
import ./cursor
import ./explain
import ./figures { Figure, Line }

// Fasting and confirming apply to a pen's whole day, whichever of its rows are selected.
live selected: List<(Size, Day)> = pen_days(cursor.selected_lines(), cursor.selected_days())

pub live can_fast =
  @selected.any(((pen, day)) => book.fish.on(day)[pen].basis is :projected | :planned_fast)

pub live can_end_fast = @selected.any(((pen, day)) => book.fish.on(day)[pen].basis == :fasting)

pub live can_confirm =
  @selected.any(((pen, day)) => entries.can_confirm(book.fish.on(day)[pen], day, book.today))

fn pen_days(lines: [Line], days: [Day]) -> List<(Size, Day)> {
  var pairs = List<(Size, Day)>()
  for pen in Set.of(lines.map(line => line.pen)) { pairs.append(days.map(day => (pen, day))) }
  pairs
}

// Returns false, and says why, if the text is refused.
pub fn write_cell(line: Line, day: Day, text: Str) -> Bool {
  if not book.try_change(farm => write(edit farm, line, day, text)) { return false }
  if line.measure == :weight and book.fish.on(day)[line.pen].weighing is some(found) {
    toasts.show(explain.weighing(found), duration: 10s)
  }

  true
}

pub fn clear() {
  book.try_change(farm => {
    for line in cursor.selected_lines() {
      for day in cursor.selected_days() { write(edit farm, line, day, "") }
    }
  })
}

// Makes every selected day a fasting day, or feeds them all again if they already are. A plan's
// fast is only a projection, so its days are marked like any others.
pub fn toggle_fasting() {
  is_fasting = @can_fast
  book.try_change(farm => {
    for (pen, day) in @selected {
      if book.fish.on(day)[pen].basis == :empty { continue }
      farm.pens[pen].set_entry(day, entries.fasting(farm.pens[pen].entry(day), is_fasting))
    }
  })
}

pub fn confirm_rations() {
  book.try_change(farm => {
    for (pen, day) in @selected {
      shown = book.fish.on(day)[pen]
      farm.pens[pen].set_entry(
        day,
        entries.confirmed(farm.pens[pen].entry(day), shown, day, book.today),
      )
    }
  })
}

pub action copy_block() {
  skip if running

  days = cursor.selected_days()
  rows = cursor.selected_lines().map(line => days.map(day => figure_at(line, day).copied()))
  if not await Clipboard.write(clipboard_text.write(rows)) {
    toasts.show("This browser wouldn't copy the cells.", kind: :error)
  }
}

pub fn paste(text: Str) {
  if text.is_empty() { return }
  block = cursor.block
  lines = List.filled_by(cursor.lines.size - block.top, i => Size(block.top + i))
  room = book.last_day - block.left + 1
  (height, width) = (block.bottom - block.top + 1, block.right - block.left + 1)
  book.try_change(farm => {
    rows = cells.paste(clipboard_text.read(text), lines, room, height, width)
      else refuse("That has more cells than there's room for, so nothing was pasted.")
    for row in rows {
      for i, typed in row.texts {
        if typed.starts_with(figures.estimate_mark) { continue }
        paste_cell(edit farm, cursor.lines[row.row], block.left + i, typed)
      }
    }

    size_new_feed(edit farm)
  })
}

// A paste changes how the fish grew, so its feed gets the sizes that follow from all of it. Feed
// that replaces more than 0 kg keeps that size. A size has no effect on growth, so one pass is
// enough.
fn size_new_feed(edit farm: Farm) {
  fish = checked.project(farm, book.today, book.today).fish
  for index, edit pen in farm.pens {
    for day, edit entry in pen.entries {
      before = book.farm.pens[index].entry(day)
      is_new = entry.meal != before.meal and before.feed_given() is none
      if is_new and edit entry.meal is some(meal) {
        meal.pellet = fish.on(day)[index].ration.pellet
      }
    }
  }
}

pub fn figure_at(line: Line, day: Day) -> Figure {
  entry = book.farm.pens[line.pen].entry(day)
  figures.figure(line.measure, entry, book.fish.on(day)[line.pen], day, book.today)
}

fn write(edit farm: Farm, line: Line, day: Day, text: Str) {
  shown = book.fish.on(day)[line.pen]
  entry = entries.typed(farm.pens[line.pen].entry(day), line.measure, text, shown, day, book.today)
  farm.pens[line.pen].set_entry(day, entry)
}

fn paste_cell(edit farm: Farm, line: Line, day: Day, text: Str) {
  shown = book.fish.on(day)[line.pen]
  entry = entries.pasted(farm.pens[line.pen].entry(day), line.measure, text, shown, day, book.today)
  farm.pens[line.pen].set_entry(day, entry)
}
