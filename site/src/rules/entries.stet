// What typing in the sheet, and its buttons, do to a pen's entry for a day.
import ./amounts
import ./farm { Entry, Farm, Meal, Plan }
import ./fasting { Fast }
import ./ledger
import ./pen_day { PenDay }
import ./refusal { refuse }
import ./units { Day, Pellet }
import ./words

// The sheet has one row of each for every pen.
pub table Measure | label: Str | unit: Str {
  feed            | "Feed"     | "kg"
  losses          | "Losses"   | ""
  temperature     | "Water"    | "°C"
  weight          | "Weight"   | "g"
}

pub const fasting_word = "fast"

// Returns the entry with this text in one of its figures. `shown` is the day as the sheet has it.
pub fn typed(
  entry: Entry,
  measure: Measure,
  text: Str,
  shown: PenDay,
  day: Day,
  today: Day,
) -> Entry {
  claim if succeeds {
    (measure == :feed or result.meal == entry.meal)
      and (measure == :losses or result.losses == entry.losses)
      and (measure == :temperature or result.temperature == entry.temperature)
      and (measure == :weight or result.sample == entry.sample)
  }

  claim if succeeds and measure != :feed { result.is_fasting == entry.is_fasting }
  claim if text.is_blank() { succeeds and is_clear(result, measure) }
  claim if means_fasting(measure, text) { succeeds and result.meal is none and result.is_fasting }

  // Any other text is recorded as the number that it spells, if that's in range and the day is one
  // that can have a record. Otherwise it's refused.
  claim if not text.is_blank() and not means_fasting(measure, text) {
    succeeds == (refusal.can_be_recorded(day, today) and is_in_range(measure, text))
      and if succeeds { records(result, measure, text, shown.meal.pellet) }
  }

  if text.is_blank() { return cleared(entry, measure) }
  if asks_for_fasting(measure, text) { return Entry { ..entry, meal: none, is_fasting: true } }

  refusal.check_has_come(day, today)

  match measure {
    :feed => {
      meal = Meal { kg: amounts.feed_kg(text), pellet: shown.meal.pellet }
      Entry { ..entry, meal, is_fasting: false }
    }
    :losses => Entry { ..entry, losses: amounts.losses(text) }
    :temperature => Entry { ..entry, temperature: amounts.temperature(text) }
    :weight => Entry { ..entry, sample: amounts.sample_grams(text) }
  }
}

// Typed feed has the size of the table's row for the pen's fish, unless it replaces some real feed.
pub proof fn typed_feed_has_the_tables_size(
  farm: Farm,
  fasts: [Fast],
  counted_plans: [Plan],
  day: Day,
  pens_before: [PenDay],
  pens: [PenDay],
  at: Size,
  text: Str,
  today: Day,
) {
  require ledger.follows(farm, fasts, counted_plans, day, pens_before, pens) and at < farm.pens.size

  spec before = farm.pens[at].entry(day)
  spec after = typed(before, :feed, text, pens[at], day, today) catch _ { Entry {} }
  claim if after.meal is some(meal) {
    if before.meal is some(replaced) and replaced.kg > 0 {
      meal.pellet == replaced.pellet
    } else {
      any row, band in farm.table.bands {
        farm.table.is_row_for(row, pens[at].fish.average()) and meal.pellet == band.pellet
      }
    }
  }
}

// Like `typed`, for a text that's pasted, except that only a number replaces a recorded figure.
pub fn pasted(
  entry: Entry,
  measure: Measure,
  text: Str,
  shown: PenDay,
  day: Day,
  today: Day,
) -> Entry {
  claim if succeeds {
    every kept: Measure {
      if is_recorded(entry, kept) { is_recorded(result, kept) }
    }
  }

  claim if is_recorded(entry, measure) and (text.is_blank() or means_fasting(measure, text)) {
    succeeds and result == entry
  }

  if is_recorded(entry, measure) and (text.is_blank() or asks_for_fasting(measure, text)) {
    return entry
  }

  typed(entry, measure, text, shown, day, today)
}

fn is_recorded(entry: Entry, measure: Measure) -> Bool {
  match measure {
    :feed => entry.meal is not none
    :losses => entry.losses is not none
    :temperature => entry.temperature is not none
    :weight => entry.sample is not none
  }
}

fn asks_for_fasting(measure: Measure, text: Str) -> Bool {
  measure == :feed and text.trim().lower_ascii() is "f" | "fast"
}

spec fn means_fasting(measure: Measure, text: Str) -> Bool {
  measure == :feed and not text.is_blank() and text.trim().lower_ascii() is "f" | "fast"
}

spec fn is_clear(entry: Entry, measure: Measure) -> Bool {
  match measure {
    :feed => entry.meal is none and not entry.is_fasting
    :losses => entry.losses is none
    :temperature => entry.temperature is none
    :weight => entry.sample is none
  }
}

spec fn is_in_range(measure: Measure, text: Str) -> Bool {
  match measure {
    :feed => words.read_whole(text) is some(0..=100_000)
    :losses => words.read_whole(text) is some(0..=2_000_000)
    :temperature => words.read_tenths(text) is some(degrees) and -2 <= degrees <= 30
    :weight => words.read_whole(text) is some(1..=20_000)
  }
}

spec fn records(entry: Entry, measure: Measure, text: Str, pellet: Pellet) -> Bool {
  match measure {
    :feed => entry.meal is some(meal)
      and words.read_whole(text) == meal.kg
      and meal.pellet == pellet
      and not entry.is_fasting
    :losses => entry.losses is some(fish) and words.read_whole(text) == fish
    :temperature => entry.temperature is some(degrees) and words.read_tenths(text) == degrees
    :weight => entry.sample is some(grams) and words.read_whole(text) == grams
  }
}

fn cleared(entry: Entry, measure: Measure) -> Entry {
  match measure {
    :feed => Entry { ..entry, meal: none, is_fasting: false }
    :losses => Entry { ..entry, losses: none }
    :temperature => Entry { ..entry, temperature: none }
    :weight => Entry { ..entry, sample: none }
  }
}

// A day on which feed is recorded can't be made a fasting day.
pub fn fasting(entry: Entry, is_fasting: Bool) -> Entry {
  claim keeps_records(entry, result) and result.meal == entry.meal
  claim result.is_fasting == (is_fasting and entry.meal is none)

  Entry { ..entry, is_fasting: is_fasting and entry.meal is none }
}

pub fn can_confirm(shown: PenDay, day: Day, today: Day) -> Bool {
  shown.basis == :projected and day <= today
}

// Records the projected ration as what was fed, where that's still blank.
pub fn confirmed(entry: Entry, shown: PenDay, day: Day, today: Day) -> Entry {
  claim keeps_records(entry, result)
  claim if day > today { result == entry }
  claim if entry.meal is none and shown.basis == :projected and day <= today {
    result == Entry { ..entry, meal: shown.meal }
  } else {
    result == entry
  }

  if entry.meal is not none or not can_confirm(shown, day, today) { return entry }
  Entry { ..entry, meal: shown.meal }
}

spec fn keeps_records(before: Entry, after: Entry) -> Bool {
  (before.meal is none or after.meal == before.meal)
    and after.losses == before.losses
    and after.temperature == before.temperature
    and after.sample == before.sample
}
