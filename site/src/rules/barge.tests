import ./farm { Farm }
import ./fixtures { small_farm }
import ./silo { Sounding }

const start: Day = 20_000

fn week(farm: Farm) -> List<BargeDay> {
  run(farm.silos, ledger.run(farm, start, start + 6), start).days
}

fn levels(days: [BargeDay], silo: Size) -> List<Int> { days.map(day => day.silos[silo].evening.kg) }

test "a pen that changes size moves to the other silo, and leaves its old feed behind" {
  days = week(small_farm(start))
  expect levels(days, 0) == [4000, 2990, 1970, 1970, 1970, 1970, 1970]
  expect levels(days, 1) == [6000, 4992, 3976, 1922, 0, 0, 0]
  expect days[4].demand(:mm9) == Demand { wanted: 2071, lacking: 149 }
}

test "a delivery can be fed on the day that it comes" {
  var farm = small_farm(start)
  farm.silos[2].deliveries.push(Delivery { id: 1, day: start + 4, pellet: :mm9, kg: 3000 })
  days = week(farm)
  expect levels(days, 2)[3..5] == [0, 2851]
  expect days[4].demand(:mm9).lacking == 0
}

test "a sounding resets the level, before that day's delivery is added" {
  var farm = small_farm(start)
  farm.silos[0].soundings[start + 1] = Sounding { pellet: :mm6, kg: 2000 }
  farm.silos[0].deliveries.push(Delivery { id: 1, day: start + 1, pellet: :mm6, kg: 500 })
  expect levels(week(farm), 0)[..3] == [4000, 1490, 470]
}

test "a day's deliveries go in once each and in order, on top of what was left the night before" {
  var farm = small_farm(start)
  farm.silos[0].deliveries = [
    Delivery { id: 1, day: start + 1, pellet: :mm6, kg: 10_000 },
    Delivery { id: 2, day: start + 2, pellet: :mm6, kg: 300 },
    Delivery { id: 3, day: start + 1, pellet: :mm6, kg: 7000 },
  ]

  days = week(farm)
  expect days[..3].map(day => day.silos[0].morning.kg) == [5000, 20_000, 19_290]
  expect days[1].silos[0].arrivals.map(it => it.outcome) == [:fits, :overflows(1000)]
}

test "a booking only gets the room that's left by what has arrived that day" {
  var farm = small_farm(start)
  farm.silos[2].deliveries = [
    Delivery { id: 1, day: start, pellet: :mm12, kg: 15_000 },
    Delivery { id: 2, day: start, pellet: :mm12, kg: 15_000, has_arrived: true },
  ]

  forecast = run(farm.silos, ledger.run(farm, start, start), start)
  expect forecast.on(start).silos[2].morning.kg == 20_000
  expect forecast.arrival(2, farm.silos[2].deliveries[0])?.outcome == :overflows(10_000)
}
