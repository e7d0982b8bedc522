// Follows the feed in every silo, one day after another. Each morning a sounding comes first, then
// the deliveries, and then the pens are fed.
import ./ledger { Ledger, PenDay }
import ./silo { Contents, Delivery, Outcome, Silo, stored }
import ./units { Day, Pellet }

pub data Arrival { delivery: Delivery, outcome: Outcome }

pub data SiloDay {
  // This is before the deliveries, and `morning` is after them.
  dawn: Contents = Contents {},
  arrivals: List<Arrival> = [],
  morning: Contents = Contents {},
  evening: Contents = Contents {},
}

// How many kilograms of one size the pens were to get on a day, and how many no silo had.
pub data Demand { wanted: Int, lacking: Int }

// `demands` has an item for each size, in the order of `Pellet.all`.
pub data BargeDay { silos: List<SiloDay>, demands: List<Demand> }

pub fn BargeDay.demand(self, pellet: Pellet) -> Demand { @demands[Int(pellet)] }

// It covers the same days as the ledger that it was made from.
pub data Forecast { first: Day, days: List<BargeDay> }

pub fn Forecast.on(self, day: Day) -> read BargeDay { @days[day - @first] }

pub fn Forecast.between(self, from: Day, through: Day) -> [BargeDay] {
  @days[from - @first..through + 1 - @first]
}

pub fn Forecast.arrival(self, silo: Size, delivery: Delivery) -> Arrival? {
  day = try @days.get(delivery.day - @first)
  day.silos[silo].arrivals.first_where(arrival => arrival.delivery.id == delivery.id)
}

pub fn run(silos: [Silo], fish: Ledger, today: Day) -> Forecast {
  claim result.first == fish.first and result.days.size == fish.days.size
  claim every i, day in result.days { is_fed_from_own_size(day, fish.days[i]) }

  var days = List<BargeDay>()
  var contents = List.filled(silos.size, Contents {})
  for i, pens in fish.days {
    mornings =
      List.filled_by(silos.size, at => open(silos[at], contents[at], fish.first + i, today))
    day = feed_pens(mornings, pens)
    contents = day.silos.map(silo => silo.evening)
    days.push(day)
  }

  Forecast { first: fish.first, days }
}

fn open(silo: Silo, last_night: Contents, day: Day, today: Day) -> SiloDay {
  claim if silo.soundings.get(day) is some(found) {
    result.dawn.kg == found.kg and result.dawn.pellet == found.pellet
  } else {
    result.dawn == last_night
  }

  dawn = silo.soundings.get(day).map(found => Contents { pellet: found.pellet, kg: found.kg })
    else last_night
  var contents = dawn
  var arrivals = List<Arrival>()
  for delivery in silo.deliveries {
    if delivery.day != day { continue }
    arrivals.push(Arrival { delivery, outcome: contents.unload(delivery, silo.capacity, today) })
  }

  SiloDay { dawn, arrivals, morning: contents, evening: contents }
}

// For each size, what the pens were to get is what left the silos of that size, plus what they
// lacked. They only lack any once all of those silos are empty, and feeding never fills a silo.
spec fn is_fed_from_own_size(day: BargeDay, pens: [PenDay]) -> Bool {
  day.demands.size == Pellet.all.size
    and (every silo in day.silos {
      silo.evening.pellet == silo.morning.pellet and silo.evening.kg <= silo.morning.kg
    })
    and every at, pellet in Pellet.all {
      is_met(
        day.demands[at],
        pellet,
        pens,
        day.silos.map(it => it.morning),
        day.silos.map(it => it.evening),
      )
    }
}

spec fn is_met(
  demand: Demand,
  pellet: Pellet,
  pens: [PenDay],
  before: [Contents],
  after: [Contents],
) -> Bool {
  demand.wanted == pens.sum(pen => kg_of(pen, pellet))
    and demand.wanted == stored(before, pellet) - stored(after, pellet) + demand.lacking
    and demand.lacking >= 0
    and (demand.lacking == 0 or every silo in after { silo.pellet != pellet or silo.kg == 0 })
}

fn kg_of(pen: PenDay, pellet: Pellet) -> Int {
  if pen.meal.pellet == pellet { pen.meal.kg } else { 0 }
}

fn feed_pens(silos: [SiloDay], pens: [PenDay]) -> BargeDay {
  claim is_fed_from_own_size(result, pens)

  mornings = silos.map(it => it.morning)
  var contents = copy mornings
  var demands = List<Demand>()
  for done, pellet in Pellet.all {
    invariant demands.size == done
    invariant every at, size in Pellet.all {
      if at < done {
        is_met(demands[at], size, pens, mornings, contents)
      } else {
        stored(contents, size) == stored(mornings, size)
      }
    }

    wanted = pens.sum(pen => kg_of(pen, pellet))
    demands.push(Demand { wanted, lacking: silo.draw(edit contents, pellet, wanted) })
  }

  fed = List.filled_by(silos.size, at => SiloDay { ..silos[at], evening: contents[at] })
  prove fed.map(it => it.morning) == mornings and fed.map(it => it.evening) == contents
  BargeDay { silos: fed, demands }
}
