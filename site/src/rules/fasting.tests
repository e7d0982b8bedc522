import ./farm { Entry }
import ./fixtures { fed, plan_for, small_farm }
import ./ledger

const today: Day = 20_878

fn days_before(farm: Farm, day: Day, degree_days: units.DegreeDays) -> Int {
  day - fast_for(farm, Plan { ..plan_for(day), degree_days }).first
}

test "a fast has the fewest days that reach its degree-days, and 14 at most" {
  (degree_days, days) = each((0, 0), (1, 1), (40, 4), (41, 5), (140, 14), (200, 14))
  expect days_before(small_farm(today), today + 7, degree_days) == days
}

test "it counts the pen's own temperatures, rounded as the sheet shows them" {
  var farm = small_farm(today)
  farm.pens[0].set_entry(today, Entry { temperature: 4.0 })
  expect days_before(farm, today + 21, 40) == 4

  // The seven days before the plan now add up to 39.9.
  farm.pens[1].set_entry(today, Entry { temperature: 4.0 })
  expect days_before(farm, today + 21, 40) == 8
  expect days_before(farm, today + 21, 100) == 14
}

test "water below zero counts against the sum, and the plan's own day doesn't count" {
  var farm = small_farm(today - 9)
  farm.pens[1].set_entry(today, Entry { temperature: 30.0 })
  farm.pens[1].set_entry(today - 1, Entry { temperature: -2.0 })
  expect days_before(farm, today, 8) == 2 and days_before(farm, today, 9) == 3
}

test "a fast stops at the start of the calendar" {
  expect days_before(small_farm(today), units.first_day + 2, 40) == 2
}

test "recorded feed and marked days keep their place in a fast, and other pens are fed" {
  var farm = Farm { ..small_farm(today), plans: [plan_for(today + 5, count: 10)] }
  farm.pens[1].set_entry(today + 2, fed(500, :mm9))
  farm.pens[1].set_entry(today + 3, Entry { is_fasting: true })
  days = ledger.run(farm, today, today + 6).days
  expect days.map(pens => pens[1].basis)
    == [:projected, :planned_fast, :recorded, :fasting, :planned_fast, :planned_fast, :projected]
  expect days.map(pens => pens[1].meal.kg) == [1000, 0, 500, 0, 0, 0, 1012]
  expect days.all(pens => pens[0].basis == :projected)
}
