// Finds where the records are missing or disagree, which makes the forecast less sure.
import ./barge { Forecast }
import ./farm { Pen }
import ./fasting { Fast }
import ./ledger { Ledger, Misfit }
import ./silo { Silo }
import ./units { Day, Pellet }

pub const days_to_check = 14

// Returns the pens and days of the last two weeks that have no feed recorded, oldest first.
pub fn unrecorded_feed(fish: Ledger, today: Day) -> List<(Size, Day)> {
  var found = List<(Size, Day)>()
  for day in today - days_to_check..today {
    for pen, state in fish.on(day) {
      if state.basis == :projected { found.push((pen, day)) }
    }
  }

  found
}

// Returns the kilograms of one size that were fed lately though no silo had them. A sounding of
// that size settles whatever came before it.
pub fn fed_from_nowhere(silos: [Silo], forecast: Forecast, pellet: Pellet, today: Day) -> Int {
  var kg = 0
  for day in today - days_to_check..=today {
    if silos.any(silo => silo.soundings.get(day)?.pellet == pellet) { kg = 0 }
    if day < today { kg += forecast.on(day).demand(pellet).lacking }
  }

  kg
}

// Returns the transfers whose weight wasn't used, unless the pen that they went to has been weighed
// or empty since.
pub fn unsettled_misfits(fish: Ledger, today: Day) -> List<Misfit> {
  fish.misfits.filter(
    misfit => not is_settled(fish, misfit.movement.to, misfit.movement.day, today)
  )
}

fn is_settled(fish: Ledger, pen: Size, since: Day, today: Day) -> Bool {
  for day in since..=today {
    state = fish.on(day)[pen]
    if state.weighing is not none or state.fish.count == 0 { return true }
  }

  false
}

// Returns the latest day of a fast on which the pen is recorded to have had any feed.
pub fn day_broken(fast: Fast, pen: Pen) -> Day? {
  claim (result is none)
    == every day in fast.first..=fast.plan.day { (pen.entry(day).meal?.kg else 0) == 0 }
  claim if result is some(day) {
    fast.first <= day <= fast.plan.day and (pen.entry(day).meal?.kg else 0) > 0
  }

  for day in reverse fast.first..fast.plan.day + 1 {
    if pen.entry(day).meal is some(meal) and meal.kg > 0 { return Day(day) }
  }

  none
}
