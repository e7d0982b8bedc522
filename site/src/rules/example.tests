import ./barge
import ./checked
import ./orders

test "in every season the example has been fed from its silos, and has feed to order" {
  today: Day = 20_826 + 30 * each(0..13)
  made = farm_on(today)
  expect checked.project(made, today, today) succeeds
  forecast = barge.run(made.silos, project(made, today), today)
  days = forecast.days[today - 7 - forecast.first..]
  expect days[..10].all(day => day.demands.all(demand => demand.lacking == 0))
  expect orders.order(days[7..35], today, :mm9).kg > 0
  expect days.all(day => day.silos.all(it => it.arrivals.all(load => load.outcome == :fits)))
}

// It's made on every visit, as the default for what's saved, so it mustn't fail on any date.
test "the example can be made on every day of a year" {
  set_time_limit(2m)
  for day in 20_826..20_826 + 366 { expect farm_on(day).silos.size == 4 }
}
