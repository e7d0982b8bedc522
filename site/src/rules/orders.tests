import ./barge { Forecast }
import ./farm { Entry, Farm }
import ./fixtures { small_farm }
import ./ledger

const today: Day = 20_000

type Offset = Int where 0 <= it < 14

fn forecast(farm: Farm, days: Int) -> Forecast {
  barge.run(farm.silos, ledger.run(farm, today, today + days - 1), today)
}

test "each silo is empty, runs out or lasts" {
  days = forecast(small_farm(today), 7).days
  expect prospect(days, today, 0) == :lasts
  expect prospect(days, today, 1) == :runs_out(today + 4)
  expect prospect(days, today, 2) == :empty
}

test "an order is what's lacking, rounded up" {
  days = forecast(small_farm(today), 6).days
  expect order(days, today, :mm9)
    == Order { pellet: :mm9, wanted: 9237, kg: 2300, short_from: today + 4 }
  expect order(days, today, :mm6) == Order { pellet: :mm6, wanted: 3030, kg: 0, short_from: none }
}

test "a late delivery leaves the days before it to be ordered for" {
  var farm = small_farm(today)
  farm.silos[1].deliveries.push(Delivery { id: 1, day: today + 5, pellet: :mm9, kg: 15_000 })
  expect order(forecast(farm, 7).days, today, :mm9).kg == 200
}

test "a proposal goes to a silo that can take it, and is no more than fits" {
  farm = small_farm(today)
  month = forecast(farm, 28)
  expect propose(farm.silos, month.days, today, :mm9)
    == some((Size(1), Delivery { id: 0, day: today + 4, pellet: :mm9, kg: 18_000 }))
  expect propose(farm.silos, month.days, today, :mm6) is none
}

test "booking the order feeds every pen, and a smaller one doesn't" (fasts: List<(Bool, Offset)>) {
  var farm = small_farm(today)
  for (is_north, offset) in fasts {
    farm.pens[if is_north { 0 } else { 1 }].set_entry(today + offset, Entry { is_fasting: true })
  }

  wanted = order(forecast(farm, 14).days, today, :mm9)
  day = wanted.short_from else return
  farm.silos[2].capacity = 100_000
  farm.silos[2].deliveries.push(Delivery { id: 1, day, pellet: :mm9, kg: wanted.kg })
  expect order(forecast(farm, 14).days, today, :mm9).kg == 0
  if wanted.kg == order_step_kg { return }
  farm.silos[2].deliveries[0].kg -= order_step_kg
  expect order(forecast(farm, 14).days, today, :mm9).kg == order_step_kg
}

test "a new size is proposed for the empty silo, however much room the others have" {
  var farm = small_farm(today)
  farm.table.bands[1].pellet = :mm12
  farm.silos[2].capacity = 3000
  week = forecast(farm, 7)
  expect propose(farm.silos, week.days, today, :mm12)
    == some((Size(2), Delivery { id: 0, day: today, pellet: :mm12, kg: 3000 }))
}

// Both pens go on to 12 mm, South at once and North after three days, with no empty silo for it.
fn with_no_free_silo(port_kg: units.SiloKg) -> Farm {
  var farm = small_farm(today)
  farm.table.bands[1].pellet = :mm12
  farm.silos.truncate(2)
  farm.silos[0].soundings[today] = silo.Sounding { pellet: :mm6, kg: port_kg }
  farm
}

test "nothing is proposed on top of another size" {
  farm = with_no_free_silo(5000)
  expect propose(farm.silos, forecast(farm, 7).days, today, :mm12) is none
}

test "a proposal waits for a silo to be emptied, and leaves out the days before that" {
  farm = with_no_free_silo(2010)

  // South eats 1,016 kg on the third day, and the two pens 2,054 kg on the fourth.
  expect propose(farm.silos, forecast(farm, 4).days, today, :mm12)
    == some((Size(0), Delivery { id: 0, day: today + 2, pellet: :mm12, kg: 3100 }))
}

test "a silo that's nearly full is offered just what fits, and a full one nothing until it has room" {
  var farm = small_farm(today)
  farm.silos.truncate(1)
  farm.silos[0].soundings[today] = silo.Sounding { pellet: :mm6, kg: 600 }
  (capacity, ahead, kg) = each((650, 0, 50), (600, 1, 600))
  farm.silos[0].capacity = capacity
  expect propose(farm.silos, forecast(farm, 3).days, today, :mm6)
    == some((Size(0), Delivery { id: 0, day: today + ahead, pellet: :mm6, kg }))
}

test "a load that would crowd out a later booking is cut down to last until that comes" {
  var farm = small_farm(today)
  farm.silos[1].deliveries.push(Delivery { id: 1, day: today + 5, pellet: :mm9, kg: 20_000 })
  fish = ledger.run(farm, today, today + 27)
  expect offer(farm.silos, fish, today, today + 27, :mm9)
    == Placed { silo: 1, delivery: Delivery { id: 0, day: today + 4, pellet: :mm9, kg: 149 } }
}

test "a load that would block a booking of another size is cut down too" {
  var farm = small_farm(today)
  farm.table.bands[0].pellet = :mm12
  farm.table.bands[1].from_grams = 1500
  farm.silos = [Silo { name: "Only", capacity: 20_000 }]
  farm.silos[0].deliveries.push(Delivery { id: 1, day: today + 2, pellet: :mm12, kg: 3000 })
  expect offer(farm.silos, ledger.run(farm, today, today + 6), today, today + 6, :mm9)?.delivery.kg
    == 2008
}

type Silo3 = Size where it < 3
type Tonnes = Int where 1 <= it <= 9
type Size3 = Size where it < 3
type Booking = (Silo3, Offset, Size3, Tonnes)

const sizes = [Pellet.mm6, :mm9, :mm12]

fn lacking_in(farm: Farm, pellet: Pellet) -> Int {
  forecast(farm, 14).days.sum(day => day.demand(pellet).lacking)
}

// Presses Book and Save three times, on a barge that has these silos and bookings.
fn book_three_times(capacities: [Tonnes; 3], bookings: [Booking]) {
  var farm = small_farm(today)
  for at, edit silo in farm.silos { silo.capacity = capacities[at] * 1000 }
  for (silo, offset, size, tonnes) in bookings {
    delivery = Delivery { id: 0, day: today + offset, pellet: sizes[size], kg: tonnes * 1000 }
    deliveries.put(edit farm.silos, Placed { silo, delivery }, today)
  }

  fish = ledger.run(farm, today, today + 13)
  for _ in 0..3 {
    expect booking_helps(farm.silos, fish, today, today + 13, :mm9)
    offered = offer(farm.silos, fish, today, today + 13, :mm9)
    expect (offered is none) == (propose(farm.silos, forecast(farm, 14).days, today, :mm9) is none)
    placed = offered else break
    (large, small) = (lacking_in(farm, :mm9), lacking_in(farm, :mm6))
    deliveries.put(edit farm.silos, placed, today)
    expect lacking_in(farm, :mm9) < large and lacking_in(farm, :mm6) <= small
  }
}

test "a load is offered whenever a silo has room, and lessens the period's shortfall" (
  capacities: [Tonnes; 3],
  bookings: List<Booking>,
) {
  book_three_times(capacities, bookings)
}

// The whole load changed which silo was drawn first, and so more overflowed than it had brought.
test "a load doesn't add to the shortfall by changing the silos' turns" {
  book_three_times([1, 8, 4], [(1, 9, 1, 1), (1, 9, 1, 1), (2, 8, 1, 4), (2, 10, 1, 4)])
}
