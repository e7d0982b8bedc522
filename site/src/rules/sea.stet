// Estimates the water's temperature on days that have no reading.
import json { Json }
import time
import ./units { Celsius, Day, Tenths }

// The site's usual temperature on the 15th of each month, from January.
pub data Normals { months: List<Celsius> } where months.size == 12

pub Normals is Json

pub data Reading { day: Day, temperature: Celsius }

// Water that's warmer or colder than usual is taken to get back to normal in this many days.
pub const days_to_normal = 60

// Plausible figures for a fjord in western Norway, at a depth of 5 m.
pub const west_coast = Normals {
  months: [6.8, 5.7, 5.4, 6.4, 8.8, 11.6, 14.0, 15.0, 13.9, 11.8, 9.8, 8.1],
}

pub fn Normals.on(self, day: Day) -> Celsius { rounded(@thousandths_on(day)) }

// Sums are done in thousandths of a degree and rounded once, or a steady trend would wobble.
fn Normals.thousandths_on(self, day: Day) -> Int {
  date = units.date_of(day)
  month = Int(date.month) - 1
  (from, to) = if date.day >= 15 { (month, (month + 1) % 12) } else { ((month + 11) % 12, month) }
  length = time.days_in_month(date.year, from + 1)
  elapsed = if date.day >= 15 { Int(date.day) - 15 } else { Int(date.day) + length - 15 }
  units.interpolate(@months[from].units * 100, @months[to].units * 100, elapsed, length)
}

fn rounded(thousandths: Int) -> Celsius {
  Tenths.units((thousandths + 50).floor_div(100).clamp(-20, 300))
}

// Returns the temperature on a day, given the latest reading up to and including that day.
pub fn Normals.estimate(self, day: Day, latest: Reading?) -> Celsius {
  claim if latest is some(reading) and reading.day == day { result == reading.temperature }
  claim if latest is none { result == @on(day) }
  claim if latest is some(reading) and day >= reading.day + 60 { result == @on(day) }

  reading = latest else return @on(day)
  if reading.day == day { return reading.temperature }
  unusual_by = reading.temperature.units * 100 - @thousandths_on(reading.day)
  age = (day - reading.day).clamp(0, days_to_normal)
  remaining = units.interpolate(unusual_by, 0, age, days_to_normal)
  rounded(@thousandths_on(day) + remaining)
}
