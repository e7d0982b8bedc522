// The quantities that an operator records. Fish are weighed in grams and feed in kilograms, and
// both are whole numbers, so sums are exact.
import json { Json }
import time

// A day is counted from 1 January 1970, and falls in the years 2000 to 2099.
pub type Day = Int where 10_957 <= it <= 47_481

pub const first_day: Day = 10_957

pub type Name = Text where 1 <= it.size <= 60, "can't be blank or very long"

// How far the fish and the silos are projected.
pub const days_ahead = 180

pub const max_daily_kg = 100_000

pub type FishCount = Int where 1 <= it <= 2_000_000, "must be 1 to 2 000 000 fish"
pub type Losses = Int where 0 <= it <= 2_000_000, "must be 0 to 2 000 000 fish"
pub type FishGrams = Int where 1 <= it <= 20_000, "must be 1 to 20 000 g"
pub type DegreeDays = Int where 0 <= it <= 200, "must be 0 to 200 degree-days"
pub type DailyKg = Int where 0 <= it <= max_daily_kg, "must be 0 to 100 000 kg"
pub type SiloKg = Int where 0 <= it <= 1_000_000, "must be 0 to 1 000 000 kg"
pub type LoadKg = Int where 1 <= it <= 1_000_000, "must be 1 to 1 000 000 kg"

pub type Tenths = Decimal(1)
pub type Hundredths = Decimal(2)
pub type Celsius = Tenths where -2 <= it <= 30, "must be -2 to 30 °C"

pub table Pellet | millimeters: Str {
  mm3            | "3"
  mm4_5          | "4.5"
  mm6            | "6"
  mm9            | "9"
  mm12           | "12"
}

pub Pellet is Json

pub fn Pellet.label(self) -> Text { "{@millimeters} mm" }

pub fn date_of(day: Day) -> time.Date { time.Date.from_day_number(day) }

pub fn day_of(date: time.Date) -> Day? { Day.of(date.day_number()) }

// Whether no whole number is nearer to the fraction than `whole` is.
pub spec fn is_nearest(whole: Int, numerator: Int, denominator: Int) -> Bool {
  -denominator <= 2 * (whole * denominator - numerator) <= denominator
}

// Returns the value that's `step` of `steps` along the line from `from` to `to`, to the nearest
// whole number.
pub fn interpolate(from: Int, to: Int, step: Int, steps: Int) -> Int {
  require 0 <= step <= steps and steps > 0
  claim min(from, to) <= result <= max(from, to)
  claim if step == 0 { result == from }
  claim if step == steps { result == to }
  claim is_nearest(result, from * (steps - step) + to * step, steps)

  from + (2 * (to - from) * step + steps).floor_div(2 * steps)
}

expect interpolate(10, 20, 1, 4) == 13
expect interpolate(20, 10, 1, 3) == 17
