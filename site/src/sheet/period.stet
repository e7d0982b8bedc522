// Which days the sheet shows. It has as many as fit the window, so it never scrolls sideways.
import ../book
import ../rules/units { Day }

// A day's column needs this many pixels.
const day_width = 41

var window_width = Window.size().0

// This is none while the sheet follows today.
var chosen_first: Day? = none

pub live count: Int = days_that_fit(@window_width)
pub live earliest_first: Day = book.fish.first
pub live latest_first: Day = book.last_day - @count + 1

pub live first: Day =
  (@chosen_first else book.today - min(@count / 4, 4)).clamp(@earliest_first, @latest_first)

pub live last: Day = @first + @count - 1
pub live days: List<Day> = List.filled_by(@count, i => Day(@first + i))

task follow_the_window {
  loop {
    await Window.wait_for(["resize"])
    @window_width = Window.size().0
  }
}

// These widths in pixels go with those in styles/sheet.css. The page's margins and the rows' labels
// are narrower under 700, and from 1100 the barge and the orders take their room beside the sheet.
fn days_that_fit(width: Int) -> Int {
  taken = if width >= 1100 { 560 } else if width >= 700 { 210 } else { 130 }
  ((width - taken) / day_width).clamp(4, 35)
}

pub fn turn(by_days: Int) { start_at(@first + by_days) }

pub fn reveal_day(day: Day) {
  if day < @first { start_at(day) } else if day > @last { start_at(day - @count + 1) }
}

pub fn follow_today() { @chosen_first = none }

fn start_at(day: Int) {
  @chosen_first = Day(day.clamp(@earliest_first, @latest_first))
}
