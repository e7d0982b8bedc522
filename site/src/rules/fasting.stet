// Works out the days on which a plan fasts its pen. They aren't saved, so they follow the water.
import ./farm { Farm, Pen, Plan }
import ./sea { Normals, Reading }
import ./units { Celsius, Day }

const max_days_before = 14

// It lasts from `first` through the plan's own day.
pub data Fast { plan: Plan, first: Day }

pub fn Fast.covers(self, pen: Size, day: Day) -> Bool {
  @plan.pen == pen and @first <= day <= @plan.day
}

pub fn fast_for(farm: Farm, plan: Plan) -> Fast {
  claim is_fast_for(farm, plan, result)

  pen = farm.pens[plan.pen]
  var first = plan.day, tenths = 0
  while tenths < plan.degree_days * 10
      and plan.day - first < max_days_before
      and first > units.first_day {
    first -= 1
    tenths += temperature_on(farm.normals, pen, first).units
  }

  Fast { plan, first }
}

// The days before the plan's own are the fewest that add up to its degree-days, or else 14. Only
// the start of the calendar, in the year 2000, can cut them short.
pub spec fn is_fast_for(farm: Farm, plan: Plan, fast: Fast) -> Bool {
  pen = farm.pens.get(plan.pen) else return false
  wanted = plan.degree_days * 10
  fast.plan == plan
    and plan.day - 14 <= fast.first <= plan.day
    and (every later in fast.first + 1..=plan.day {
      warmth(farm.normals, pen, later, plan.day) < wanted
    })
    and (warmth(farm.normals, pen, fast.first, plan.day) >= wanted
      or fast.first == plan.day - 14
      or fast.first == units.first_day)
}

// A pen's temperatures, added up in tenths of a degree.
spec fn warmth(normals: Normals, pen: Pen, from: Int, until: Int) -> Int {
  if from >= until { return 0 }
  day = Day.of(from) else return 0
  normals.estimate(day, latest_reading(pen, from)).units + warmth(normals, pen, from + 1, until)
}

// The ledger is proved to go by this reading too, so a fast counts the sheet's own temperatures.
pub spec fn latest_reading(pen: Pen, through: Int) -> Reading? {
  claim if result is some(reading) { reading.day <= through and pen.entries.has(reading.day) }

  day = try Day.of(through)
  temperature = pen.entry(day).temperature else return latest_reading(pen, through - 1)
  Reading { day, temperature }
}

// The search can stop at a reading that's too old to have any effect.
fn temperature_on(normals: Normals, pen: Pen, day: Day) -> Celsius {
  claim result == normals.estimate(day, latest_reading(pen, day))

  for age in 0..sea.days_to_normal {
    earlier = Day.of(day - age) else break
    temperature = pen.entry(earlier).temperature else continue
    return normals.estimate(day, Reading { day: earlier, temperature })
  }

  normals.on(day)
}
