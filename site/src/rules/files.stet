// The farm as text: a backup to restore, and the daily figures for a spreadsheet.
import csv
import json
import ./deliveries
import ./farm { Farm }
import ./ledger { Ledger }
import ./refusal
import ./units { Day }

pub fn backup(farm: Farm) -> Text { json.encode(farm) }

// Returns none unless the text is a farm whose records agree with each other.
pub fn read_backup(text: Str) -> Farm? {
  found = try json.try_decode<Farm>(text)
  if has_repeats(found.movements.map(movement => movement.id)) { return none }
  if has_repeats(deliveries.all(found.silos).map(placed => placed.delivery.id)) { return none }
  first = found.recorded_days().min() else return found
  refusal.check_records(found, first) catch _ { return none }
  found
}

fn has_repeats(ids: [Int]) -> Bool { Set.of(ids).size < ids.size }

// A row for each pen and day so far. Recorded and estimated figures have separate columns.
pub fn daily_csv(farm: Farm, fish: Ledger, today: Day) -> Text {
  var sheet = csv.Writer.for_people(',', [:general, :words])
  sheet.write_row([
    "Date", "Pen", "Fish", "Estimated weight (g)", "Sample (g)", "Feed (kg)", "Table's ration (kg)",
    "Pellet (mm)", "Fasting", "Losses", "Water (°C)",
  ])

  for day in fish.first..=today {
    for index, pen in farm.pens {
      (entry, state) = (pen.entry(day), fish.on(day)[index])
      if state.fish.count == 0 and not pen.entries.has(day) { continue }
      sheet.write_row([
        "{units.date_of(day)}",
        pen.name,
        "{state.fish.count}",
        "{state.weighing?.estimated else state.fish.fish_grams()}",
        entry.sample.map(grams => "{grams}") else "",
        entry.meal.map(meal => "{meal.kg}") else "",
        "{state.ration.kg}",
        state.meal.pellet.millimeters,
        if state.basis == :fasting { "yes" } else { "" },
        entry.losses.map(losses => "{losses}") else "",
        entry.temperature.map(temperature => "{temperature}") else "",
      ])
    }
  }

  // Excel needs this mark to read the text as UTF-8.
  "\u{feff}{sheet.take_text()}"
}
