// Follows the feed in every silo, one day after another. Each morning a sounding comes first, then
// the deliveries, and then the pens are fed.
import ./ledger { Ledger }
import ./pen_day { PenDay }
import ./silo { Contents, Delivery, Level, Outcome, Silo, stored }
import ./units { Day, Pellet }

pub data Arrival { delivery: Delivery, outcome: Outcome }

pub data SiloDay {
  // This is before the deliveries, and `morning` is after them.
  dawn: Contents = Contents {},
  arrivals: List<Arrival> = [],
  morning: Contents = Contents {},
  evening: Contents = Contents {},
}

// How many kilograms of one size the pens were to get on a day, and how many no silo had.
pub data Demand { wanted: Int, lacking: Int }

// `demands` has an item for each size, in the order of `Pellet.all`.
pub data BargeDay { silos: List<SiloDay>, demands: List<Demand> }

pub fn BargeDay.demand(self, pellet: Pellet) -> Demand { @demands[Int(pellet)] }

// It covers the same days as the ledger that it was made from.
pub data Forecast { first: Day, days: List<BargeDay> }

pub fn Forecast.on(self, day: Day) -> read BargeDay { @days[day - @first] }

pub fn Forecast.between(self, from: Day, through: Day) -> [BargeDay] {
  claim result.size == through - from + 1
  claim every ahead, day in result { day == @days[from + ahead - @first] }

  @days[from - @first..through + 1 - @first]
}

pub fn Forecast.arrival(self, silo: Size, delivery: Delivery) -> Arrival? {
  day = try @days.get(delivery.day - @first)
  day.silos[silo].arrivals.first_where(arrival => arrival.delivery.id == delivery.id)
}

pub fn run(silos: [Silo], fish: Ledger, today: Day) -> Forecast {
  claim is_forecast(result, silos, fish, today)

  var days = List<BargeDay>()
  var contents = List.filled(silos.size, Contents {})
  for i, pens in fish.days {
    invariant days.size == i and contents.size == silos.size
    invariant every at in 0..silos.size { contents[at] == night_before(days, i, at) }
    invariant every done in 0..i { follows(days, done, silos, fish, today) }

    mornings =
      List.filled_by(silos.size, at => open(silos[at], contents[at], fish.first + i, today))
    day = feed_pens(mornings, pens)
    contents = day.silos.map(silo => silo.evening)
    days.push(day)
  }

  Forecast { first: fish.first, days }
}

pub spec fn is_forecast(forecast: Forecast, silos: [Silo], fish: Ledger, today: Day) -> Bool {
  forecast.first == fish.first
    and forecast.days.size == fish.days.size
    and every i in 0..fish.days.size { follows(forecast.days, i, silos, fish, today) }
}

// Whether a day's levels follow from the evening before, that day's records, and what the pens get.
pub spec fn follows(days: [BargeDay], index: Int, silos: [Silo], fish: Ledger, today: Day) -> Bool {
  days.get(index) is some(day)
    and fish.days.get(index) is some(pens)
    and day.silos.size == silos.size
    and is_fed_from_own_size(day, pens)
    and every at, silo in silos {
      Day.of(fish.first + index) is some(date)
        and is_opened(day.silos[at], silo, night_before(days, index, at), date, today)
    }
}

// Every silo is empty before the first day.
pub spec fn night_before(days: [BargeDay], index: Int, silo: Int) -> Contents {
  yesterday = days.get(index - 1) else return Contents {}
  yesterday.silos.get(silo)?.evening else Contents {}
}

// A morning is the recorded level, or else last night's, and then each of that day's deliveries
// once. Those that have arrived are in the silo before any that's still to come.
pub spec fn is_opened(
  state: SiloDay,
  silo: Silo,
  last_night: Contents,
  day: Day,
  today: Day,
) -> Bool {
  arrived = silo.deliveries.filter(it => it.day == day and it.has_arrived)
  booked = silo.deliveries.filter(it => it.day == day and not it.has_arrived)
  recorded = after_unloading(state.dawn.level(), arrived, silo.capacity, today)
  (if silo.soundings.get(day) is some(found) {
    state.dawn.kg == found.kg and state.dawn.pellet == found.pellet
  } else {
    state.dawn == last_night
  })
    and state.arrivals.map(arrival => arrival.delivery) == arrived + booked
    and state.morning.level() == after_unloading(recorded, booked, silo.capacity, today)
}

pub spec fn after_unloading(dawn: Level, due: [Delivery], capacity: Int, today: Day) -> Level {
  // No feed comes from nowhere, and no booking is counted past the brim.
  claim if dawn.kg >= 0 { 0 <= result.kg <= dawn.kg + due.sum(delivery => delivery.kg) }
  claim if due.all(delivery => not delivery.has_arrived) {
    dawn.kg <= result.kg <= max(dawn.kg, capacity)
  }

  last = due.last() else return dawn
  silo.unloaded(after_unloading(dawn, due[..due.size - 1], capacity, today), last, capacity, today)
}

fn open(silo: Silo, last_night: Contents, day: Day, today: Day) -> SiloDay {
  claim is_opened(result, silo, last_night, day, today)

  // Only what has really arrived can take a silo past its brim.
  spec arrived = silo.deliveries.filter(it => it.day == day and it.has_arrived)
  claim result.morning.kg
    <= max(silo.capacity, after_unloading(result.dawn.level(), arrived, silo.capacity, today).kg)

  dawn = silo.soundings.get(day).map(found => Contents { pellet: found.pellet, kg: found.kg })
    else last_night
  var contents = dawn
  var arrivals = unload_due(edit contents, silo, day, today, has_arrived: true)
  arrivals.append(unload_due(edit contents, silo, day, today, has_arrived: false))
  SiloDay { dawn, arrivals, morning: contents, evening: contents }
}

fn unload_due(
  edit contents: Contents,
  silo: Silo,
  day: Day,
  today: Day,
  has_arrived: Bool,
) -> List<Arrival> {
  spec due = silo.deliveries.filter(it => it.day == day and it.has_arrived == has_arrived)
  claim result.map(arrival => arrival.delivery) == due
  claim contents.level() == after_unloading((old contents).level(), due, silo.capacity, today)

  var arrivals = List<Arrival>()
  for done, delivery in silo.deliveries {
    spec unloaded =
      silo.deliveries[..done].filter(it => it.day == day and it.has_arrived == has_arrived)

    invariant arrivals.map(arrival => arrival.delivery) == unloaded
    invariant contents.level()
      == after_unloading((old contents).level(), unloaded, silo.capacity, today)

    if delivery.day != day or delivery.has_arrived != has_arrived { continue }
    arrivals.push(Arrival { delivery, outcome: contents.unload(delivery, silo.capacity, today) })
  }

  arrivals
}

// For each size, what the pens were to get is what left the silos of that size, plus what they
// lacked. They only lack any once all of those silos are empty, and feeding never fills a silo.
pub spec fn is_fed_from_own_size(day: BargeDay, pens: [PenDay]) -> Bool {
  day.demands.size == Pellet.all.size
    and (every silo in day.silos {
      silo.evening.pellet == silo.morning.pellet
        and silo.evening.kg <= silo.morning.kg
        and (silo.morning.pellet is not none or silo.evening.kg == silo.morning.kg)
    })
    and every at, pellet in Pellet.all {
      is_met(
        day.demands[at],
        pellet,
        pens,
        day.silos.map(it => it.morning),
        day.silos.map(it => it.evening),
      )
    }
}

pub spec fn is_met(
  demand: Demand,
  pellet: Pellet,
  pens: [PenDay],
  before: [Contents],
  after: [Contents],
) -> Bool {
  demand.wanted == pens.filter(pen => pen.meal.pellet == pellet).sum(pen => pen.meal.kg)
    and demand.wanted == stored(before, pellet) - stored(after, pellet) + demand.lacking
    and demand.lacking >= 0
    and (demand.lacking == 0 or every silo in after { silo.pellet != pellet or silo.kg == 0 })
    and silo.is_drawn_in_turn(before, after, pellet)
}

fn kg_of(pen: PenDay, pellet: Pellet) -> Int {
  if pen.meal.pellet == pellet { pen.meal.kg } else { 0 }
}

fn feed_pens(silos: [SiloDay], pens: [PenDay]) -> BargeDay {
  claim is_fed_from_own_size(result, pens)
  claim result.silos.size == silos.size
  claim every at, fed in result.silos { fed == SiloDay { ..silos[at], evening: fed.evening } }

  mornings = silos.map(it => it.morning)
  var contents = copy mornings
  var demands = List<Demand>()
  for done, pellet in Pellet.all {
    invariant demands.size == done and contents.size == mornings.size
    invariant every i, was in mornings {
      contents[i].pellet == was.pellet
        and contents[i].kg <= was.kg
        and (was.pellet is not none or contents[i].kg == was.kg)
    }

    invariant every at, size in Pellet.all {
      if at < done {
        is_met(demands[at], size, pens, mornings, contents)
      } else {
        stored(contents, size) == stored(mornings, size)
          and every i, was in mornings { was.pellet != size or contents[i] == was }
      }
    }

    wanted = pens.sum(pen => kg_of(pen, pellet))
    demands.push(Demand { wanted, lacking: silo.draw(edit contents, pellet, wanted) })
  }

  fed = List.filled_by(silos.size, at => SiloDay { ..silos[at], evening: contents[at] })
  prove fed.map(it => it.morning) == mornings and fed.map(it => it.evening) == contents
  BargeDay { silos: fed, demands }
}
