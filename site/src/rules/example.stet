// The farm that the page opens with. It's made up around today's date, so that in any season some
// pens are about to change pellet size and some silos are about to run out.
import random
import ./farm { Entry, Farm, Meal, Movement, Pen }
import ./ledger { Ledger }
import ./silo { Delivery, Silo, Sounding }
import ./units { Day, Pellet, Tenths }
import ./feeding
import ./sea

const days_at_sea = 84

// How many fish each pen was stocked with, and about what they should weigh today.
const cohorts: [(units.FishCount, Int); 4] = [
  (168_000, 555), (154_500, 980), (149_000, 1420), (186_000, 2350),
]

pub fn farm_on(today: Day) -> Farm {
  var made = stocked(today)
  record_water_and_losses(edit made, today)
  record_feed(edit made, today)
  record_samples(edit made, today)
  for day in today + 5..=today + 7 { made.pens[1].set_entry(day, Entry { is_fasting: true }) }
  made.silos = silos_for(project(made, today), today)
  made
}

fn project(made: Farm, today: Day) -> Ledger {
  ledger.run(made, today, today + 30) catch _ { panic("the example's records agree") }
}

fn stocked(today: Day) -> Farm {
  var made = Farm {
    name: "Storvika",
    pens: List.filled_by(5, i => Pen { name: "Pen {i + 1}" }),
    table: feeding.standard,
    normals: sea.west_coast,
    is_example: true,
  }

  for pen, (count, grams) in cohorts {
    origin = farm.Origin.stocked(grams / 2)
    made.movements.push(Movement { id: pen + 1, day: today - days_at_sea, origin, to: pen, count })
  }

  // Growth depends on the season, so the weights at stocking are found by trying.
  for _ in 0..4 {
    reached = project(made, today).on(today).map(pen => pen.fish.fish_grams())
    for pen, (_, target) in cohorts {
      :stocked(grams) = made.movements[pen].origin else continue
      made.movements[pen].origin = :stocked(grams * target / reached[pen])
    }
  }

  // The largest fish were starved for two days, and then split between two pens.
  made.movements.push(Movement { id: 5, day: today - 24, origin: :pen(3), to: 4, count: 90_000 })
  for day in today - 26..today - 24 { made.pens[3].set_entry(day, Entry { is_fasting: true }) }
  made
}

fn record_water_and_losses(edit made: Farm, today: Day) {
  var dice = random.new(7)
  fish = project(made, today)
  for day in today - days_at_sea..today {
    drift = (F64(day - today) / 5.0).sin() * 4.0 + 3.0
    water = made.normals.on(day) + Tenths.units(drift.to_int_clamped(-9, 9))
    for i, edit pen in made.pens {
      if fish.on(day)[i].fish.count == 0 { continue }
      temperature = water + Tenths.units(Int(dice.below(3)) - 1)
      pen.set_entry(day, Entry { ..pen.entry(day), temperature, losses: 6 + dice.below(38) })
    }
  }
}

fn record_feed(edit made: Farm, today: Day) {
  var dice = random.new(11)
  fish = project(made, today)
  for day in today - days_at_sea..today {
    for i, edit pen in made.pens {
      planned = fish.on(day)[i]
      if planned.basis != :projected { continue }
      kg = planned.meal.kg * (93 + dice.below(15)) / 1000 * 10
      pen.set_entry(day, Entry { ..pen.entry(day), meal: Meal { ..planned.meal, kg } })
    }
  }
}

fn record_samples(edit made: Farm, today: Day) {
  var dice = random.new(3)
  for days_ago in [58, 30, 2] {
    day = today - days_ago
    pens = project(made, today).on(day).map(pen => pen.fish.fish_grams())
    for i, edit pen in made.pens {
      if pens[i] == 0 { continue }
      pen.set_entry(day, Entry {
        ..pen.entry(day),
        sample: pens[i] * (980 + dice.below(30)) / 1000,
      })
    }
  }
}

// Each silo was sounded a week ago, and held enough for a chosen number of days.
fn silos_for(fish: Ledger, today: Day) -> List<Silo> {
  sounded = today - 7
  found = [
    sounding(:mm4_5, eaten(fish, :mm4_5, sounded, today + 30) + 4000),
    sounding(:mm6, eaten(fish, :mm6, sounded, today + 9)),
    sounding(:mm9, eaten(fish, :mm9, sounded, today + 3)),
    sounding(:mm9, 500),
  ]

  arrived = eaten(fish, :mm9, today + 3, today + 13) / 1000 * 1000
  capacity = max(found.map(it => it.kg).max() else 0, arrived + 500).ceil_div(10_000) * 10_000
  var silos = List.filled_by(found.size, i => Silo { name: "Silo {i + 1}", capacity })
  for i, edit silo in silos { silo.soundings[sounded] = found[i] }
  silos[3].deliveries = [
    Delivery { id: 1, day: today - 3, pellet: :mm9, kg: arrived, has_arrived: true },
  ]
  silos[1].deliveries = [Delivery { id: 2, day: today + 6, pellet: :mm6, kg: capacity * 7 / 10 }]
  silos
}

fn sounding(pellet: Pellet, kg: Int) -> Sounding { Sounding { pellet, kg: kg.ceil_div(100) * 100 } }

fn eaten(fish: Ledger, pellet: Pellet, from: Day, until: Day) -> Int {
  var kg = 0
  for day in from..until {
    kg += fish.on(day).sum(pen => if pen.meal.pellet == pellet { pen.meal.kg } else { 0 })
  }

  kg
}
