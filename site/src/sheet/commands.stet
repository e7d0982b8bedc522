// What typing, Delete and the toolbar's buttons do to the sheet's cells. Each is one step for Undo.
import widgets/toasts
import ../book
import ../rules/entries
import ../rules/farm { Entry, Farm }
import ../rules/pen_day { PenDay }
import ../rules/refusal { Refusal }
import ../rules/units { Day }
import ./cursor
import ./explain
import ./figures { Line }

// Fasting and confirming apply to a pen's whole day, whichever of its rows are selected.
live selected: List<(Size, Day)> = pen_days(cursor.selected_lines(), cursor.selected_days())

pub live can_fast =
  @selected.any(((pen, day)) => book.fish.on(day)[pen].basis is :projected | :planned_fast)

pub live can_end_fast = @selected.any(((pen, day)) => book.fish.on(day)[pen].basis == :fasting)

pub live can_confirm =
  @selected.any(((pen, day)) => entries.can_confirm(book.fish.on(day)[pen], day, book.today))

fn pen_days(lines: [Line], days: [Day]) -> List<(Size, Day)> {
  var pairs = List<(Size, Day)>()
  for pen in Set.of(lines.map(line => line.pen)) { pairs.append(days.map(day => (pen, day))) }
  pairs
}

// Returns false, and says why, if the text is refused.
pub fn write_cell(line: Line, day: Day, text: Str) -> Bool {
  if not book.try_change(farm => write(edit farm, line, day, text)) { return false }
  if line.measure == :weight and book.fish.on(day)[line.pen].weighing is some(found) {
    toasts.show(explain.weighing(found), duration: 10s)
  }

  true
}

pub fn clear() {
  book.try_change(farm => {
    for line in cursor.selected_lines() {
      for day in cursor.selected_days() { write(edit farm, line, day, "") }
    }
  })
}

// Makes every selected day a fasting day, or feeds them all again if they already are. A plan's
// fast is only a projection, so its days are marked like any others.
pub fn toggle_fasting() {
  is_fasting = @can_fast
  book.try_change(farm => {
    for (pen, day) in @selected {
      if book.fish.on(day)[pen].basis == :empty { continue }
      change_entry(edit farm, pen, day, (entry, _) => entries.fasting(entry, is_fasting))
    }
  })
}

pub fn confirm_rations() {
  book.try_change(farm => {
    for (pen, day) in @selected {
      change_entry(
        edit farm,
        pen,
        day,
        (entry, shown) => entries.confirmed(entry, shown, day, book.today),
      )
    }
  })
}

fn write(edit farm: Farm, line: Line, day: Day, text: Str) {
  change_entry(edit farm, line.pen, day, (entry, shown) => {
    entries.typed(entry, line.measure, text, shown, day, book.today)
  })
}

// `revise` gets the pen's entry for the day, and that day as the sheet shows it.
pub fn change_entry(
  edit farm: Farm,
  pen: Size,
  day: Day,
  revise: fn(Entry, PenDay) -> Entry fails Refusal,
) {
  farm.pens[pen].set_entry(day, revise(farm.pens[pen].entry(day), book.fish.on(day)[pen]))
}
