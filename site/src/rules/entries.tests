import ./fixtures { fed }
import ./refusal { Refusal }
import ./units { Celsius, DailyKg, FishGrams }

const today: Day = 20_826
const shown = PenDay { meal: Meal { kg: 900, pellet: :mm9 }, basis: :projected }

fn type_today(measure: Measure, text: Str) -> Entry {
  typed(Entry {}, measure, text, shown, today, today)
}

test "typed feed is recorded with the size that the sheet showed" {
  expect type_today(:feed, "1 250") == fed(1250, :mm9)
  expect type_today(:feed, "0") == fed(0, :mm9)
  expect type_today(:temperature, " 6,4") == Entry { temperature: 6.4 }
}

test "fish come in whole numbers" {
  expect type_today(:losses, each("2.5", "2,5", "-1", "many", "1e3")) fails Refusal { .. }
}

test "a day to come can be a fasting day, but takes no figures" {
  expect typed(Entry {}, :feed, "Fast", shown, today + 1, today).is_fasting
  expect typed(Entry {}, each(Measure.all), "5", shown, today + 1, today) fails Refusal { .. }
}

test "typing the word over a recorded figure makes it a fasting day" {
  expect typed(fed(5, :mm6), :feed, "fast", shown, today, today) == Entry { is_fasting: true }
}

test "a blank clears only its own figure" {
  entry = Entry { ..fed(5, :mm6), losses: 3 }
  expect typed(entry, :feed, " ", shown, today, today) == Entry { losses: 3 }
}

test "confirming records the ration once its day has come" {
  expect confirmed(Entry {}, shown, today, today) == fed(900, :mm9)
  expect confirmed(Entry {}, shown, today + 1, today) == Entry {}
}

test "each figure is recorded as it was typed" (kg: DailyKg, degrees: Celsius, grams: FishGrams) {
  expect type_today(:feed, words.number(kg)) == fed(kg, :mm9)
  expect type_today(:losses, words.number(kg)) == Entry { losses: kg }
  expect type_today(:weight, " {grams} ") == Entry { sample: grams }
  expect type_today(:temperature, "{degrees}") == Entry { temperature: degrees }
  expect type_today(:temperature, "{degrees}".replace(".", ",")) == Entry { temperature: degrees }
}

test "a pasted blank or fast leaves a recorded figure alone, even a zero" {
  entry = Entry { ..fed(0, :mm6), losses: 0, temperature: 0.0, sample: 900 }
  for measure in Measure.all {
    expect pasted(entry, measure, " ", shown, today, today) == entry
  }

  expect pasted(entry, :feed, each("fast", " F"), shown, today, today) == entry
}

test "where no feed is recorded, a pasted fast marks the day, and a blank ends that" {
  marked = pasted(Entry { losses: 3 }, :feed, "fast", shown, today, today)
  expect marked == Entry { losses: 3, is_fasting: true }
  expect pasted(marked, :feed, "", shown, today, today) == Entry { losses: 3 }
}
