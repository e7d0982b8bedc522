import ./barge
import ./checked
import ./fixtures { fed }
import ./layout
import ./orders

test "in every season the example has been fed from its silos, and has feed to order" {
  today: Day = 20_826 + 30 * each(0..13)
  made = farm_on(today)
  expect checked.project(made, today, today) succeeds
  forecast = barge.run(made.silos, project(made, today), today)
  days = forecast.days[today - 7 - forecast.first..]
  expect days[..10].all(day => day.demands.all(demand => demand.lacking == 0))
  expect orders.order(days[7..35], today, :mm9).kg > 0
  expect days.all(day => day.silos.all(it => it.arrivals.all(load => load.outcome == :fits)))
}

// It's made on every visit, as the default for what's saved, so it mustn't fail on any date.
test "the example can be made on every day of a year" {
  set_time_limit(2m)
  for day in 20_826..20_826 + 366 { expect farm_on(day).silos.size == 4 }
}

test "the README's example has the same fish in any season, and an order that follows the season" {
  // These are 1 March and 1 July 2027.
  (day, order_kg) = each((Day(20_878), 9800), (21_000, 14_000))
  var made = farm_on(day)
  layout.clear_records(edit made)
  made.movements.push(Movement { id: 1, day, origin: :stocked(1000), to: 0, count: 100_000 })
  made.silos[0].soundings[day] = Sounding { pellet: :mm6, kg: 10_000 }
  made.pens[0].set_entry(day, Entry { ..fed(950, :mm6), losses: 20, temperature: 9.5 })

  fish = ledger.run(made, day, day + 20)
  tomorrow = fish.on(day + 1)[0].fish
  expect tomorrow.count == 99_980 and tomorrow.fish_grams() == 1009
  days = barge.run(made.silos, fish, day).between(day, day + 20)
  expect orders.order(days, day, :mm6).kg == order_kg
}
