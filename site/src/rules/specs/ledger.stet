// What the claims say that the ledger's days have to be. None of this runs, and it's kept apart
// from the code that it checks, so that one slip can't change both.
part of ledger

// Whether a day's counts and weights follow from the evening before and the day's records.
pub spec fn follows(
  farm: Farm,
  fasts: [Fast],
  counted_plans: [Plan],
  day: Int,
  pens_before: [PenDay],
  pens: [PenDay],
) -> Bool {
  opaque

  claim if result { pens.size == farm.pens.size }

  Day.of(day) is some(known)
    and pens_before.size == farm.pens.size
    and pens.size == farm.pens.size
    and are_moved(
      pens_before.map(pen => pen.night),
      farm.movements,
      day,
      pens.map(pen => pen.morning),
    )
    and every i, pen in farm.pens {
      is_tended(
        farm,
        known,
        pen.entry(known),
        census.harvests_of(farm, i, day),
        fasts.any(fast => fast.covers(i, known)),
        pens_before[i].latest_reading,
        pens[i],
      )
        and is_as_planned(counted_plans.filter(it => it.day == day and it.pen == i), pens[i])
        and pens[i].gone == pens_before[i].gone + fish_in(pens[i].planned)
    }
}

// Each pen has last night's fish and those that came, less those that left. The farm's fish only
// get heavier here by what's stocked, so transfers neither add nor lose any weight.
spec fn are_moved(before: [Stock], movements: [Movement], day: Int, after: [Stock]) -> Bool {
  after.size == before.size
    and (every pen, stock in after {
      stock.count == count_after(before, movements, day, pen)
        and stock.grams == grams_after(before, movements, day, pen)
    })
    and after.sum(it => it.grams)
      == before.sum(it => it.grams) + movements.sum(it => grams_stocked(it, day))
}

spec fn count_after(before: [Stock], movements: [Movement], day: Int, pen: Int) -> Int {
  (before.get(pen)?.count else 0) + net_moved(movements, day, pen)
}

// Each transfer finds its pen as the earlier movements have left it.
spec fn grams_after(before: [Stock], movements: [Movement], day: Int, pen: Int) -> Int {
  last = movements.last() else return before.get(pen)?.grams else 0
  earlier = movements[..movements.size - 1]
  had = grams_after(before, earlier, day, pen)
  if last.day != day { return had }
  carried = match last.origin {
    :stocked(each) => last.count * each
    :pen(from) => grams_transferred(
      last,
      count_after(before, earlier, day, from),
      grams_after(before, earlier, day, from),
    )
  }

  arrived = if last.to == pen { carried } else { 0 }
  left = if last.origin is :pen(from) and from == pen { carried } else { 0 }
  had + arrived - left
}

// The fish have the weight that was given, if there are others to have the rest, at a gram or more
// each. Otherwise they weigh their share of the pen.
spec fn grams_transferred(movement: Movement, pen_count: Int, pen_grams: Int) -> Int {
  staying = pen_count - movement.count
  if movement.weighed is some(each) and 0 < staying <= pen_grams - movement.count * each {
    return movement.count * each
  }

  weight_of(movement.count, pen_count, pen_grams)
}

spec fn grams_stocked(movement: Movement, day: Int) -> Int {
  if movement.day == day and movement.origin is :stocked(each) { movement.count * each } else { 0 }
}

spec fn can_move(before: [Stock], movements: [Movement], at: Int, day: Day) -> Bool {
  if movements.get(at) is some(movement) and movement.day == day and movement.origin is :pen(from) {
    movement.count <= count_after(before, movements[..at], day, from)
  }
}

spec fn spans(ledger: Ledger, day: Int) -> Bool {
  ledger.first <= day < ledger.first + ledger.days.size
}

// Each pen has the fish that the records give it, less those that plans have taken. None are taken
// before the end of the first plan's day.
spec fn match_census(farm: Farm, counted_plans: [Plan], day: Int, pens: [PenDay]) -> Bool {
  pens.size == farm.pens.size
    and every at, pen in pens { matches_census(farm, counted_plans, day, at, pen) }
}

spec fn matches_census(farm: Farm, counted_plans: [Plan], day: Int, at: Int, pen: PenDay) -> Bool {
  pen.gone >= 0
    and pen.night.count + pen.gone == count_on(farm, at, day)
    and (if every plan in counted_plans { plan.day > day } { pen.gone == 0 })
    and (if every plan in counted_plans { plan.day >= day } {
      pen.fish.count == count_on(farm, at, day)
    })
}

spec fn have_readings(farm: Farm, day: Int, pens: [PenDay]) -> Bool {
  Day.of(day) is some(known) and pens.size == farm.pens.size and every at, pen in pens {
    pen.latest_reading == fasting.latest_reading(farm.pens[at], day)
      and pen.temperature == farm.normals.estimate(known, pen.latest_reading)
  }
}

// Every pen is empty before the ledger's first day.
spec fn day_before(farm: Farm, days: [List<PenDay>], index: Int) -> [PenDay] {
  if days.get(index - 1) is some(pens) { pens } else { farm.pens.map(_ => PenDay {}) }
}

// No feed is projected for a day in a plan's fast, or for a pen whose fish have all left. Any other
// ration is for just the fish that are there.
pub proof fn only_fish_that_eat_get_rations(
  farm: Farm,
  fasts: [Fast],
  counted_plans: [Plan],
  day: Day,
  pens_before: [PenDay],
  pens: [PenDay],
  at: Size,
) {
  require follows(farm, fasts, counted_plans, day, pens_before, pens) and at < farm.pens.size

  spec pen = pens[at]
  claim if pen.fish.count == 0 { pen.meal.kg == 0 }
  claim if farm.pens[at].entry(day).meal is none and pen.meal.kg > 0 {
    feeding.is_ration(pen.meal.kg, pen.fish.grams, pen.rate) and every fast in fasts {
      fast.plan.pen != at or day < fast.first or day > fast.plan.day
    }
  }

  claim pen.fish.count + fish_in(pen.harvested)
    <= pens_before[at].night.count + net_moved(farm.movements, day, at)
}
