// What the claims say that a pen's day has to be. None of this runs, and it's kept apart from the
// code that it checks, so that one slip can't change both.
part of pen_day

pub spec fn is_tended(
  farm: Farm,
  day: Day,
  entry: Entry,
  harvests: [Harvest],
  is_in_fast: Bool,
  earlier: Reading?,
  pen: PenDay,
) -> Bool {
  opaque

  honors(entry, is_in_fast, pen)
    and is_thinned(entry, harvests, pen)
    and is_tempered(farm, day, entry, earlier, pen)
    and is_fed(farm.table, pen)
}

// A recorded figure is used as it is, and only a blank one is projected. A day has the table's
// pellet size unless some feed is recorded.
spec fn honors(entry: Entry, is_in_fast: Bool, pen: PenDay) -> Bool {
  (if entry.meal is some(meal) { pen.meal.kg == meal.kg })
    and (if entry.meal is some(meal) and meal.kg > 0 {
      pen.meal.pellet == meal.pellet
    } else {
      pen.meal.pellet == pen.ration.pellet
    })
    and (pen.basis == :recorded) == (entry.meal is not none)
    and (if entry.temperature is some(reading) { pen.temperature == reading })
    and (if entry.sample is some(each) { pen.fish.grams == pen.fish.count * each })
    and (if entry.meal is none and (entry.is_fasting or is_in_fast) { pen.meal.kg == 0 })
    and (if entry.meal is none and not entry.is_fasting and not is_in_fast {
      pen.meal == pen.ration
    })
    and (if pen.fish.count == 0 { pen.meal.kg == 0 })
    and (pen.basis == :empty) == (entry.meal is none and pen.fish.count == 0)
    and (pen.basis == :fasting) == (entry.meal is none and pen.fish.count > 0 and entry.is_fasting)
    and (pen.basis == :planned_fast)
      == (entry.meal is none and pen.fish.count > 0 and not entry.is_fasting and is_in_fast)
}

// The dead take their share of the weight with them, then each harvest does, and the rest is the
// estimate. Only a sample replaces that.
spec fn is_thinned(entry: Entry, harvests: [Harvest], pen: PenDay) -> Bool {
  losses = entry.losses else 0
  alive = pen.morning.count - losses
  alive_grams = pen.morning.grams - weight_of(losses, pen.morning.count, pen.morning.grams)
  estimate = alive_grams - grams_in(pen.harvested)
  are_harvested(harvests, alive, alive_grams, pen.harvested)
    and pen.fish.count == alive - fish_in(pen.harvested)
    and pen.weighing?.measured == entry.sample
    and pen.fish.grams == estimate + (pen.weighing?.correction else 0)
}

// Each harvest has its own number of fish, which weigh their share of what the earlier ones left.
spec fn are_harvested(harvests: [Harvest], count: Int, grams: Int, hauls: [Haul]) -> Bool {
  hauls.size == harvests.size and every at, haul in hauls {
    haul.id == harvests[at].id
      and haul.fish.count == harvests[at].count
      and haul.fish.grams
        == weight_of(haul.fish.count, count - fish_in(hauls[..at]), grams - grams_in(hauls[..at]))
  }
}

// The water's temperature is estimated from this pen's own latest reading.
spec fn is_tempered(farm: Farm, day: Day, entry: Entry, earlier: Reading?, pen: PenDay) -> Bool {
  if entry.temperature is some(temperature) {
    pen.latest_reading == Reading { day, temperature }
  } else {
    pen.latest_reading == earlier and pen.temperature == farm.normals.estimate(day, earlier)
  }
}

// The ration comes from the row for the fish's weight at feeding time, at the day's temperature. By
// evening the fish have grown on what they were really fed, at that row's FCR.
spec fn is_fed(table: FeedingTable, pen: PenDay) -> Bool {
  pen.evening.count == pen.fish.count and any row, band in table.bands {
    table.is_row_for(row, pen.fish.average())
      and pen.ration.pellet == band.pellet
      and pen.rate == band.rate_at(pen.temperature)
      and feeding.is_ration(pen.ration.kg, pen.fish.grams, pen.rate)
      and feeding.is_growth(pen.evening.grams - pen.fish.grams, pen.meal.kg, band.fcr)
  }
}

// The fish that plans take are gone by night, with their weight, and no others are.
pub spec fn is_as_planned(plans: [Plan], pen: PenDay) -> Bool {
  are_planned(plans, pen.evening.count, pen.evening.grams, pen.planned)
    and pen.night.count + fish_in(pen.planned) == pen.evening.count
    and pen.night.grams + grams_in(pen.planned) == pen.evening.grams
}

// Each plan takes what it asks for, or else all that the earlier ones left.
spec fn are_planned(plans: [Plan], count: Int, grams: Int, hauls: [Haul]) -> Bool {
  hauls.size == plans.size and every at, haul in hauls {
    left = count - fish_in(hauls[..at])
    haul.id == plans[at].id
      and haul.fish.count
        == (if plans[at].count is some(asked) and asked <= left { asked } else { left })
      and haul.fish.grams == weight_of(haul.fish.count, left, grams - grams_in(hauls[..at]))
  }
}

pub spec fn fish_in(hauls: [Haul]) -> Int { hauls.sum(haul => haul.fish.count) }

spec fn grams_in(hauls: [Haul]) -> Int { hauls.sum(haul => haul.fish.grams) }
