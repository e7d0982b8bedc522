// Reads the forecast for what the operator has to act on: when each silo is empty, and what to
// order.
import ./barge { BargeDay, Forecast }
import ./deliveries { Placed }
import ./ids
import ./ledger { Ledger }
import ./pen_day { PenDay }
import ./silo { Contents, Delivery, Silo, stored }
import ./units { Day, Pellet }

part proofs/booking

pub const order_step_kg = 100

// A silo runs out on the day that its last feed is used.
pub type Prospect = empty | runs_out(Day) | lasts

// Feed that goes into a silo after its empty date. `empty_again` is none if it lasts.
pub data Refill { day: Day, empty_again: Day? }

// `kg` is what has to be ordered on top of what's booked, to feed the pens through the period.
pub data Order { key pellet: Pellet, wanted: Int, kg: Int, short_from: Day? }

// `days` begins with today.
pub fn prospect(days: [BargeDay], today: Day, silo: Size) -> Prospect {
  require days.size > 0
  claim (result == :empty) == (days[0].silos[silo].morning.kg == 0)
  claim if result is :runs_out(day) {
    days[day - today].silos[silo].evening.kg == 0
      and every earlier in days[..day - today] { earlier.silos[silo].evening.kg > 0 }
  }

  claim if result == :lasts {
    every day in days { day.silos[silo].evening.kg > 0 }
  }

  if days[0].silos[silo].morning.kg == 0 { return :empty }
  index = days.find_where(day => day.silos[silo].evening.kg == 0) else return :lasts
  :runs_out(today + index)
}

// Returns the silo's first refill. `days` begins with today.
pub fn refill(days: [BargeDay], today: Day, silo: Size) -> Refill? {
  require days.all(day => silo < day.silos.size)
  claim if result is some(found) { has_feed_again(days, found.day - today, silo) }
  claim every ahead in 0..days.size {
    if has_feed_again(days, ahead, silo) { result is some(found) and found.day <= today + ahead }
  }

  claim if result is some(Refill { day: from, empty_again }) {
    if empty_again is some(day) {
      from <= day
        and days[day - today].silos[silo].evening.kg == 0
        and every earlier in days[from - today..day - today] { earlier.silos[silo].evening.kg > 0 }
    } else {
      every later in days[from - today..] { later.silos[silo].evening.kg > 0 }
    }
  }

  next = 1 + try days.find_where(day => day.silos[silo].evening.kg == 0)
  ahead = next + try days[next..].find_where(day => day.silos[silo].morning.kg > 0)
  lasting = days[ahead..].find_where(day => day.silos[silo].evening.kg == 0)
  Refill { day: today + ahead, empty_again: lasting.map(count => today + ahead + count) }
}

// Whether the silo has feed on this morning, though it was empty on an earlier evening.
spec fn has_feed_again(days: [BargeDay], ahead: Int, silo: Size) -> Bool {
  days.get(ahead) is some(day)
    and day.silos[silo].morning.kg > 0
    and any earlier in 0..ahead { days[earlier].silos[silo].evening.kg == 0 }
}

// `days` is the period to order for, and begins with today.
pub fn order(days: [BargeDay], today: Day, pellet: Pellet) -> Order {
  spec lacking = days.sum(day => day.demand(pellet).lacking)
  claim lacking <= result.kg < lacking + order_step_kg

  // The page lists a size only if some of it is wanted, so a slip here could hide an order.
  claim result.pellet == pellet and result.wanted == days.sum(day => day.demand(pellet).wanted)
  claim if result.short_from is some(first) {
    days[first - today].demand(pellet).lacking > 0
      and every earlier in days[..first - today] { earlier.demand(pellet).lacking <= 0 }
  } else {
    every day in days { day.demand(pellet).lacking <= 0 }
  }

  Order {
    pellet,
    wanted: days.sum(day => day.demand(pellet).wanted),
    kg: days.sum(day => day.demand(pellet).lacking).ceil_div(order_step_kg) * order_step_kg,
    short_from: days.find_where(day => day.demand(pellet).lacking > 0).map(index => today + index),
  }
}

// Returns what Book offers, for the period from today. A load that fits can still crowd out a later
// booking, so it's tried in the forecast, and cut down to last until the next delivery if it does.
pub fn offer(silos: [Silo], fish: Ledger, today: Day, through: Day, pellet: Pellet) -> Placed? {
  require fish.first <= today <= through
  claim if result is some(Placed { silo: at, delivery: load }) {
    load.id == ids.new_id
      and load.pellet == pellet
      and not load.has_arrived
      and today <= load.day <= through
      and is_wanted(load, at, silos, barge.run(silos, fish, today).on(load.day))
  }

  claim if result is some(placed) { is_all_of_use(placed, silos, fish, today, through) }

  forecast = barge.run(silos, fish, today)
  (at, load) = try propose(silos, forecast.between(today, through), today, pellet)
  whole = Placed { silo: at, delivery: load }
  if is_all_of_use(whole, silos, fish, today, through) { return whole }

  days = forecast.between(load.day, through)
  quiet_days =
    days[1..].find_where(day => day.silos.any(it => not it.arrivals.is_empty())) else days.size - 1
  kg = min(load.kg, shortfall(days[..1 + quiet_days], pellet))
  stopgap = Placed { silo: at, delivery: Delivery { ..load, kg } }
  if is_all_of_use(stopgap, silos, fish, today, through) { stopgap } else { none }
}

// Whether booking a load lessens its size's shortfall in the period by all that it brings, apart
// from the rounding, and adds to that of no other size.
fn is_all_of_use(placed: Placed, silos: [Silo], fish: Ledger, today: Day, through: Day) -> Bool {
  var booked: List<Silo> = copy silos
  _ = deliveries.put(edit booked, placed, today) catch _ { return false }
  (before, after) = (barge.run(silos, fish, today), barge.run(booked, fish, today))
  Pellet.all.all(pellet => {
    gain = shortfall(before.between(today, through), pellet)
      - shortfall(after.between(today, through), pellet)
    if pellet == placed.delivery.pellet {
      gain > max(placed.delivery.kg - order_step_kg, 0)
    } else {
      gain >= 0
    }
  })
}

fn shortfall(days: [BargeDay], pellet: Pellet) -> Int {
  days.sum(day => day.demand(pellet).lacking)
}

// Proposes a silo and a load for the first morning on which the feed would run short and a silo can
// take some. `days` is the period to order for, and begins with today. The load is less than the
// order if the silo has no room for it all.
fn propose(silos: [Silo], days: [BargeDay], today: Day, pellet: Pellet) -> (Size, Delivery)? {
  require days.all(day => day.silos.size == silos.size and day.demand(pellet).lacking >= 0)
  claim if result is some((at, load)) {
    load.id == ids.new_id
      and load.pellet == pellet
      and not load.has_arrived
      and today <= load.day < today + days.size
      and is_wanted(load, at, silos, days[load.day - today])
  }

  // It's all that the days from then on are short of, rounded up, or else it about fills the silo.
  claim if result is some((at, load)) {
    lacking = days[load.day - today..].sum(day => day.demand(pellet).lacking)
    room = silos[at].capacity - days[load.day - today].silos[at].morning.kg
    load.kg < lacking + order_step_kg and (load.kg >= lacking or load.kg > room - order_step_kg)
  }

  // No day is passed over on which a load would have helped.
  claim every ahead, day in days {
    if can_be_helped(day, silos, pellet) { result is some((_, load)) and load.day <= today + ahead }
  }

  for ahead, state in days {
    if state.demand(pellet).lacking == 0 { continue }
    day: Day = today + ahead
    mornings = state.silos.map(it => it.morning)
    best = choose_silo(silos, mornings, day, pellet) else continue
    room = silos[best].capacity - mornings[best].kg
    fitting = if room < order_step_kg { room } else { room / order_step_kg * order_step_kg }
    kg = min(order(days[ahead..], day, pellet).kg, fitting)
    return (best, Delivery { id: ids.new_id, day, pellet, kg })
  }

  none
}

// Nothing on the page calls this. It takes the steps that Book and Save do, to prove that the offer
// is accepted, and lessens that day's shortfall by the whole load or ends it. No other size on that
// day is any the worse for it, and nor is any earlier day.
pub fn booking_helps(
  silos: [Silo],
  fish: Ledger,
  today: Day,
  through: Day,
  pellet: Pellet,
) -> Bool {
  require fish.first <= today <= through <= today + units.days_ahead
  claim succeeds and result

  before = barge.run(silos, fish, today)
  Placed { silo: at, delivery: load } = offer(silos, fish, today, through, pellet) else return true
  var booked: List<Silo> = copy silos
  id = deliveries.put(edit booked, Placed { silo: at, delivery: load }, today)
  after = barge.run(booked, fish, today)
  proof booking_lessens_the_shortfall(silos, booked, fish, today, before, after, at, Delivery {
    ..load,
    id,
  })

  (was, now) = (before.on(load.day), after.on(load.day))
  lacked = was.demand(pellet).lacking
  lacked > 0
    and now.demand(pellet).lacking == max(lacked - load.kg, 0)
    and Pellet.all.all(
      other => other == pellet or now.demand(other).lacking == was.demand(other).lacking
    )
    and every index in 0..load.day - fish.first {
      Pellet.all.all(size => after.days[index].demand(size) == before.days[index].demand(size))
    }
}

// Whether the load's size is short on this day, and all of it can go into the silo.
spec fn is_wanted(load: Delivery, at: Size, silos: [Silo], day: BargeDay) -> Bool {
  day.demand(load.pellet).lacking > 0
    and silos.get(at) is some(silo)
    and day.silos.get(at) is some(state)
    and can_take(state.morning, silo.capacity, load.pellet, load.kg)
}

spec fn can_be_helped(day: BargeDay, silos: [Silo], pellet: Pellet) -> Bool {
  day.demand(pellet).lacking > 0
    and any at, silo in silos { can_take(day.silos[at].morning, silo.capacity, pellet, 1) }
}

spec fn can_take(contents: Contents, capacity: Int, pellet: Pellet, kg: Int) -> Bool {
  (contents.kg == 0 or contents.pellet == pellet) and contents.kg + kg <= capacity
}

// The best silo isn't booked for another size, has had this one, and has the most room.
fn choose_silo(silos: [Silo], mornings: [Contents], day: Day, pellet: Pellet) -> Size? {
  require mornings.size == silos.size
  claim if result is some(at) {
    at < silos.size and can_take(mornings[at], silos[at].capacity, pellet, 1)
  } else {
    every at, silo in silos { not can_take(mornings[at], silo.capacity, pellet, 1) }
  }

  List
    .filled_by(silos.size, at => Size(at))
    .filter(at => mornings[at].accepts(pellet) and mornings[at].kg < silos[at].capacity)
    .max_by(
      at => (
        not silos[at].deliveries.any(booked => booked.day >= day and booked.pellet != pellet),
        mornings[at].pellet == pellet,
        silos[at].capacity - mornings[at].kg,
      )
    )
}
