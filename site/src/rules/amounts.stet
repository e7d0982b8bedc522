// Reads what's typed in the forms and under Farm, as the sheet reads its figures. A field that's
// tied to a number would go by the browser's language, so each is tied to text, and calls one of
// these.
import ./refusal { refuse }
import ./units { Celsius, DegreeDays, FishCount, FishGrams, LoadKg, SiloKg }
import ./words { read_tenths, read_whole }

pub fn fish_count(text: Str) -> FishCount {
  claim succeeds == (read_whole(text) is some(1..=2_000_000))
  claim if succeeds { read_whole(text) == result }

  FishCount.of(read_whole(text) else -1)
    else refuse("The number of fish is a whole number, from 1 to 2 000 000.")
}

pub fn fish_grams(text: Str) -> FishGrams {
  claim succeeds == (read_whole(text) is some(1..=20_000))
  claim if succeeds { read_whole(text) == result }

  FishGrams.of(read_whole(text) else -1)
    else refuse("The average weight is in whole grams, from 1 to 20 000.")
}

pub fn degree_days(text: Str) -> DegreeDays {
  claim succeeds == (read_whole(text) is some(0..=200))
  claim if succeeds { read_whole(text) == result }

  DegreeDays.of(read_whole(text) else -1)
    else refuse("The fast is in whole degree-days, from 0 to 200.")
}

// `what` begins the refusal, as in "A delivery".
pub fn load_kg(text: Str, what: Str) -> LoadKg {
  claim succeeds == (read_whole(text) is some(1..=1_000_000))
  claim if succeeds { read_whole(text) == result }

  LoadKg.of(read_whole(text) else -1)
    else refuse("{what} is in whole kilograms, from 1 to 1 000 000.")
}

pub fn level_kg(text: Str) -> SiloKg {
  claim succeeds == (read_whole(text) is some(0..=1_000_000))
  claim if succeeds { read_whole(text) == result }

  SiloKg.of(read_whole(text) else -1)
    else refuse("A level is in whole kilograms, from 0 to the silo's capacity.")
}

pub fn temperature(text: Str) -> Celsius {
  claim succeeds == (read_tenths(text) is some(degrees) and -2 <= degrees <= 30)
  claim if succeeds { read_tenths(text) == result }

  if read_tenths(text) is some(tenths) and Celsius.of(tenths) is some(reading) { return reading }
  refuse("A temperature is from -2 to 30 °C, with one decimal at most.")
}
