// The farm as text: a backup to restore, and the daily figures for a spreadsheet.
import csv
import json
import ./checked
import ./deliveries
import ./farm { Farm }
import ./ids
import ./ledger { Ledger }
import ./units { Day }

pub fn backup(farm: Farm) -> Text { json.encode(farm) }

// Returns none unless the text is a farm whose records agree with each other.
pub fn read_backup(text: Str) -> Farm? {
  claim if result is some(found) { checked.is_sound(found) }
  claim if json.try_decode<Farm>(text) is some(found)
      and checked.is_sound(found)
      and not has_unusable_id(found) {
    result == found
  }

  var found = try json.try_decode<Farm>(text)
  if has_unusable_id(found) { number_records(edit found) }
  any_day = found.recorded_days().first() else units.first_day
  _ = checked.project(found, any_day, any_day) catch _ { return none }
  found
}

fn has_unusable_id(farm: Farm) -> Bool {
  farm.movements.any(it => not ids.is_usable(it.id))
    or farm.harvests.any(it => not ids.is_usable(it.id))
    or farm.plans.any(it => not ids.is_usable(it.id))
    or deliveries.all(farm.silos).any(it => not ids.is_usable(it.delivery.id))
}

fn number_records(edit farm: Farm) {
  for at, edit movement in farm.movements { movement.id = at + 1 }
  for at, edit harvest in farm.harvests { harvest.id = at + 1 }
  for at, edit plan in farm.plans { plan.id = at + 1 }

  var last_id = 0
  for edit silo in farm.silos {
    for edit delivery in silo.deliveries {
      last_id += 1
      delivery.id = last_id
    }
  }
}

// A row for each pen and day so far. Recorded and estimated figures have separate columns.
pub fn daily_csv(farm: Farm, fish: Ledger, today: Day) -> Text {
  var sheet = csv.Writer.for_people(',', [:general, :words])
  sheet.write_row([
    "Date", "Pen", "Fish", "Estimated weight (g)", "Sample (g)", "Feed (kg)", "Table's ration (kg)",
    "Pellet (mm)", "Fasting", "Losses", "Water (°C)", "Harvested",
  ])

  for day in fish.first..=today {
    for index, pen in farm.pens {
      (entry, state) = (pen.entry(day), fish.on(day)[index])
      harvested = state.harvested.sum(haul => haul.fish.count)
      if state.fish.count == 0 and harvested == 0 and not pen.entries.has(day) { continue }
      sheet.write_row([
        "{units.date_of(day)}",
        pen.name,
        "{state.fish.count}",
        "{state.weighing?.estimated else state.fish.fish_grams()}",
        entry.sample.map(grams => "{grams}") else "",
        entry.meal.map(meal => "{meal.kg}") else "",
        "{state.ration.kg}",
        state.meal.pellet.millimeters,
        if state.basis == :fasting { "yes" } else { "" },
        entry.losses.map(losses => "{losses}") else "",
        entry.temperature.map(temperature => "{temperature}") else "",
        if harvested > 0 { "{harvested}" } else { "" },
      ])
    }
  }

  // Excel needs this mark to read the text as UTF-8.
  "\u{feff}{sheet.take_text()}"
}
