// Reads the forecast for what the operator has to act on: when each silo is empty, and what to
// order.
import ./barge { BargeDay, Forecast }
import ./deliveries
import ./silo { Delivery, Silo }
import ./units { Day, Pellet }

pub const order_step_kg = 100

// A silo runs out on the day that its last feed is used.
pub type Prospect = empty | runs_out(Day) | lasts

// `kg` is what has to be ordered on top of what's booked, to feed the pens through the period.
pub data Order { key pellet: Pellet, wanted: Int, kg: Int, short_from: Day? }

// `days` begins with today.
pub fn prospect(days: [BargeDay], today: Day, silo: Size) -> Prospect {
  require days.size > 0
  claim (result == :empty) == (days[0].silos[silo].morning.kg == 0)
  claim if result is :runs_out(day) {
    days[day - today].silos[silo].evening.kg == 0
      and every earlier in days[..day - today] { earlier.silos[silo].evening.kg > 0 }
  }

  claim if result == :lasts {
    every day in days { day.silos[silo].evening.kg > 0 }
  }

  if days[0].silos[silo].morning.kg == 0 { return :empty }
  index = days.find_where(day => day.silos[silo].evening.kg == 0) else return :lasts
  :runs_out(today + index)
}

// `days` is the period to order for, and begins with today.
pub fn order(days: [BargeDay], today: Day, pellet: Pellet) -> Order {
  spec lacking = days.sum(day => day.demand(pellet).lacking)
  claim lacking <= result.kg < lacking + order_step_kg
  claim if result.short_from is some(first) {
    days[first - today].demand(pellet).lacking > 0
      and every earlier in days[..first - today] { earlier.demand(pellet).lacking <= 0 }
  } else {
    every day in days { day.demand(pellet).lacking <= 0 }
  }

  Order {
    pellet,
    wanted: days.sum(day => day.demand(pellet).wanted),
    kg: days.sum(day => day.demand(pellet).lacking).ceil_div(order_step_kg) * order_step_kg,
    short_from: days.find_where(day => day.demand(pellet).lacking > 0).map(index => today + index),
  }
}

// Proposes a silo and a load for the morning on which the feed would run short. The load is less
// than the order if the silo has no room for it all.
pub fn propose(silos: [Silo], forecast: Forecast, wanted: Order) -> (Size, Delivery)? {
  (day, pellet) = (try wanted.short_from, wanted.pellet)
  mornings = forecast.on(day).silos.map(it => it.morning)
  rooms = List.filled_by(silos.size, at => silos[at].capacity - mornings[at].kg)
  best = try List
    .filled_by(silos.size, at => Size(at))
    .max_by(
      at => (
        mornings[at].accepts(pellet),
        not silos[at].deliveries.any(booked => booked.day >= day and booked.pellet != pellet),
        mornings[at].pellet == pellet,
        rooms[at],
      )
    )

  room = rooms[best] / order_step_kg * order_step_kg
  kg = min(wanted.kg, if room > 0 { room } else { silos[best].capacity })
  (best, Delivery { id: deliveries.new_id, day, pellet, kg })
}
