// What typing in the sheet, and its buttons, do to a pen's entry for a day.
import ./farm { Entry, Meal }
import ./ledger { PenDay }
import ./refusal { refuse }
import ./units { Celsius, DailyKg, Day, FishGrams, Losses }
import ./words

// The sheet has one row of each for every pen.
pub table Measure | label: Str | unit: Str {
  feed            | "Feed"     | "kg"
  losses          | "Losses"   | ""
  temperature     | "Water"    | "°C"
  weight          | "Weight"   | "g"
}

pub const fasting_word = "fast"

// Returns the entry with this text in one of its figures. `shown` is the day as the sheet has it.
pub fn typed(
  entry: Entry,
  measure: Measure,
  text: Str,
  shown: PenDay,
  day: Day,
  today: Day,
) -> Entry {
  claim if succeeds {
    (measure == :feed or result.meal == entry.meal)
      and (measure == :losses or result.losses == entry.losses)
      and (measure == :temperature or result.temperature == entry.temperature)
      and (measure == :weight or result.sample == entry.sample)
  }

  if text.is_blank() { return cleared(entry, measure) }
  if measure == :feed and text.trim().lower_ascii() is "f" | "fast" {
    return Entry { ..entry, meal: none, is_fasting: true }
  }

  refusal.check_has_come(day, today)

  match measure {
    :feed => {
      meal = Meal { kg: read_feed(text), pellet: shown.meal.pellet }
      Entry { ..entry, meal, is_fasting: false }
    }
    :losses => Entry { ..entry, losses: read_losses(text) }
    :temperature => Entry { ..entry, temperature: read_temperature(text) }
    :weight => Entry { ..entry, sample: read_sample(text) }
  }
}

fn cleared(entry: Entry, measure: Measure) -> Entry {
  match measure {
    :feed => Entry { ..entry, meal: none, is_fasting: false }
    :losses => Entry { ..entry, losses: none }
    :temperature => Entry { ..entry, temperature: none }
    :weight => Entry { ..entry, sample: none }
  }
}

// A day on which feed is recorded can't be made a fasting day.
pub fn fasting(entry: Entry, is_fasting: Bool) -> Entry {
  claim keeps_records(entry, result) and result.meal == entry.meal
  claim result.is_fasting == (is_fasting and entry.meal is none)

  Entry { ..entry, is_fasting: is_fasting and entry.meal is none }
}

pub fn can_confirm(shown: PenDay, day: Day, today: Day) -> Bool {
  shown.basis == :projected and day <= today
}

// Records the projected ration as what was fed, where that's still blank.
pub fn confirmed(entry: Entry, shown: PenDay, day: Day, today: Day) -> Entry {
  claim keeps_records(entry, result)
  claim if day > today { result == entry }

  if entry.meal is not none or not can_confirm(shown, day, today) { return entry }
  Entry { ..entry, meal: shown.meal }
}

spec fn keeps_records(before: Entry, after: Entry) -> Bool {
  (before.meal is none or after.meal == before.meal)
    and after.losses == before.losses
    and after.temperature == before.temperature
    and after.sample == before.sample
}

fn read_feed(text: Str) -> DailyKg {
  DailyKg.of(words.read_whole(text) else -1)
    else refuse("Feed is a whole number of kilograms, from 0 to 100 000.")
}

fn read_losses(text: Str) -> Losses {
  Losses.of(words.read_whole(text) else -1) else refuse("Losses are a whole number of fish.")
}

fn read_sample(text: Str) -> FishGrams {
  FishGrams.of(words.read_whole(text) else -1)
    else refuse("A sample is the average fish in whole grams, from 1 to 20 000.")
}

fn read_temperature(text: Str) -> Celsius {
  if words.read_tenths(text) is some(tenths) and Celsius.of(tenths) is some(reading) {
    return reading
  }

  refuse("A temperature is from -2 to 30 °C, with one decimal at most.")
}
