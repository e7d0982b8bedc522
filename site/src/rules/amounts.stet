// Reads the numbers that are typed in the sheet, in the forms and under Farm. A field that's tied
// to a number would go by the browser's language, so each is tied to text, and calls one of these.
import ./refusal { refuse }
import ./units { Celsius, DailyKg, DegreeDays, FishCount, FishGrams, LoadKg, Losses, SiloKg }
import ./words { read_tenths, read_whole }

pub fn feed_kg(text: Str) -> DailyKg {
  claim succeeds == (read_whole(text) is some(0..=100_000))
  claim if succeeds { read_whole(text) == result }

  if read_whole(text) is some(number) and DailyKg.of(number) is some(kg) { return kg }
  refuse("Feed is a whole number of kilograms, from 0 to 100 000.")
}

pub fn losses(text: Str) -> Losses {
  claim succeeds == (read_whole(text) is some(0..=2_000_000))
  claim if succeeds { read_whole(text) == result }

  if read_whole(text) is some(number) and Losses.of(number) is some(fish) { return fish }
  refuse("Losses are a whole number of fish.")
}

pub fn sample_grams(text: Str) -> FishGrams {
  claim succeeds == (read_whole(text) is some(1..=20_000))
  claim if succeeds { read_whole(text) == result }

  if read_whole(text) is some(number) and FishGrams.of(number) is some(grams) { return grams }
  refuse("A sample is the average fish in whole grams, from 1 to 20 000.")
}

pub fn fish_count(text: Str) -> FishCount {
  claim succeeds == (read_whole(text) is some(1..=2_000_000))
  claim if succeeds { read_whole(text) == result }

  if read_whole(text) is some(number) and FishCount.of(number) is some(fish) { return fish }
  refuse("The number of fish is a whole number, from 1 to 2 000 000.")
}

pub fn fish_grams(text: Str) -> FishGrams {
  claim succeeds == (read_whole(text) is some(1..=20_000))
  claim if succeeds { read_whole(text) == result }

  if read_whole(text) is some(number) and FishGrams.of(number) is some(grams) { return grams }
  refuse("The average weight is in whole grams, from 1 to 20 000.")
}

pub fn optional_fish_grams(text: Str) -> FishGrams? {
  if text.is_blank() { none } else { fish_grams(text) }
}

pub fn degree_days(text: Str) -> DegreeDays {
  claim succeeds == (read_whole(text) is some(0..=200))
  claim if succeeds { read_whole(text) == result }

  if read_whole(text) is some(number) and DegreeDays.of(number) is some(fast) { return fast }
  refuse("The fast is in whole degree-days, from 0 to 200.")
}

// `what` begins the refusal, as in "A delivery".
pub fn load_kg(text: Str, what: Str) -> LoadKg {
  claim succeeds == (read_whole(text) is some(1..=1_000_000))
  claim if succeeds { read_whole(text) == result }

  if read_whole(text) is some(number) and LoadKg.of(number) is some(kg) { return kg }
  refuse("{what} is in whole kilograms, from 1 to 1 000 000.")
}

pub fn level_kg(text: Str) -> SiloKg {
  claim succeeds == (read_whole(text) is some(0..=1_000_000))
  claim if succeeds { read_whole(text) == result }

  if read_whole(text) is some(number) and SiloKg.of(number) is some(kg) { return kg }
  refuse("A level is in whole kilograms, from 0 to the silo's capacity.")
}

pub fn temperature(text: Str) -> Celsius {
  claim succeeds == (read_tenths(text) is some(degrees) and -2 <= degrees <= 30)
  claim if succeeds { read_tenths(text) == result }

  if read_tenths(text) is some(tenths) and Celsius.of(tenths) is some(reading) { return reading }
  refuse("A temperature is from -2 to 30 °C, with one decimal at most.")
}
