// The lemmas behind `booking_helps`. They compare the forecasts with and without a
// load, which are alike until its day, since the rules for a day leave nothing to choose.
part of orders

proof fn booking_lessens_the_shortfall(
  silos: [Silo],
  booked: [Silo],
  fish: Ledger,
  today: Day,
  before: Forecast,
  after: Forecast,
  at: Size,
  load: Delivery,
) {
  require barge.is_forecast(before, silos, fish, today)
  require barge.is_forecast(after, booked, fish, today)
  require deliveries.is_added(silos, booked, at, load)
  require not load.has_arrived and load.day >= today
  require 0 <= load.day - fish.first < fish.days.size
  require is_wanted(load, at, silos, before.days[load.day - fish.first])

  spec index = load.day - fish.first
  claim every pellet: Pellet {
    was = before.days[index].demand(pellet).lacking
    after.days[index].demand(pellet).lacking
      == if pellet == load.pellet { max(was - load.kg, 0) } else { was }
  }

  claim every earlier in 0..index {
    every pellet: Pellet {
      after.days[earlier].demand(pellet) == before.days[earlier].demand(pellet)
    }
  }

  days_before_are_alike(silos, booked, fish, today, before, after, at, load, index)
  load_is_stored(silos, booked, fish, today, before.days, after.days, at, load, index)
  shortfall_is_exact(before.days[index], fish.days[index])
  shortfall_is_exact(after.days[index], fish.days[index])
}

spec fn mornings_of(day: BargeDay) -> [Contents] { day.silos.map(it => it.morning) }

spec fn evenings_of(day: BargeDay) -> [Contents] { day.silos.map(it => it.evening) }

proof fn shortfall_is_exact(day: BargeDay, pens: [PenDay]) {
  require barge.is_fed_from_own_size(day, pens)
  claim every pellet: Pellet {
    barge.is_met(day.demand(pellet), pellet, pens, mornings_of(day), evenings_of(day))
      and day.demand(pellet).lacking
        == max(day.demand(pellet).wanted - stored(mornings_of(day), pellet), 0)
  }
}

// Two ways of drawing the same amount in turn can't leave one silo with less in the first.
proof fn draws_are_alike(
  before: [Contents],
  one: [Contents],
  other: [Contents],
  pellet: Pellet,
  at: Int,
) {
  require silo.is_drawn_in_turn(before, one, pellet)
    and silo.is_drawn_in_turn(before, other, pellet)
  require every i, was in before {
    one[i].pellet == was.pellet
      and one[i].kg <= was.kg
      and other[i].pellet == was.pellet
      and other[i].kg <= was.kg
  }

  require stored(one, pellet) == stored(other, pellet)
  require 0 <= at < before.size and before[at].pellet == pellet
  claim one[at].kg >= other[at].kg
}

proof fn feedings_are_alike(one: BargeDay, other: BargeDay, pens: [PenDay]) {
  require barge.is_fed_from_own_size(one, pens) and barge.is_fed_from_own_size(other, pens)
  require mornings_of(one) == mornings_of(other)
  claim every pellet: Pellet { one.demand(pellet) == other.demand(pellet) }
  claim every at, state in one.silos { state.evening == other.silos[at].evening }

  shortfall_is_exact(one, pens)
  shortfall_is_exact(other, pens)
  prove every at, state in one.silos { state.evening == other.silos[at].evening } by {
    if state.morning.pellet is some(pellet) {
      draws_are_alike(mornings_of(one), evenings_of(one), evenings_of(other), pellet, at)
    }
  }
}

proof fn days_before_are_alike(
  silos: [Silo],
  booked: [Silo],
  fish: Ledger,
  today: Day,
  before: Forecast,
  after: Forecast,
  at: Size,
  load: Delivery,
  index: Int,
) {
  require barge.is_forecast(before, silos, fish, today)
  require barge.is_forecast(after, booked, fish, today)
  require deliveries.is_added(silos, booked, at, load)
  require 0 <= index < fish.days.size and fish.first + index <= load.day
  claim every i in 0..silos.size {
    barge.night_before(after.days, index, i) == barge.night_before(before.days, index, i)
  }

  claim every earlier in 0..index {
    every pellet: Pellet {
      after.days[earlier].demand(pellet) == before.days[earlier].demand(pellet)
    }
  }

  if index > 0 {
    days_before_are_alike(silos, booked, fish, today, before, after, at, load, index - 1)
    prove barge.follows(before.days, index - 1, silos, fish, today)
    prove barge.follows(after.days, index - 1, booked, fish, today)
    prove every i in 0..silos.size {
      after.days[index - 1].silos[i].morning == before.days[index - 1].silos[i].morning
    }

    feedings_are_alike(before.days[index - 1], after.days[index - 1], fish.days[index - 1])
  }
}

proof fn load_is_stored(
  silos: [Silo],
  booked: [Silo],
  fish: Ledger,
  today: Day,
  before: [BargeDay],
  after: [BargeDay],
  at: Size,
  load: Delivery,
  index: Int,
) {
  require barge.follows(before, index, silos, fish, today)
    and barge.follows(after, index, booked, fish, today)
  require deliveries.is_added(silos, booked, at, load)
  require not load.has_arrived and today <= load.day == fish.first + index
  require is_wanted(load, at, silos, before[index])
  require every i in 0..silos.size {
    barge.night_before(after, index, i) == barge.night_before(before, index, i)
  }

  claim every pellet: Pellet {
    stored(mornings_of(after[index]), pellet)
      == stored(mornings_of(before[index]), pellet)
        + if pellet == load.pellet { load.kg } else { 0 }
  }

  (was, now) = (mornings_of(before[index]), mornings_of(after[index]))
  prove every i in 0..silos.size { i == at or now[i] == was[i] }
  prove now[at].pellet == load.pellet and now[at].kg == was[at].kg + load.kg
  prove now == was.with_item_at(at, now[at])
}
