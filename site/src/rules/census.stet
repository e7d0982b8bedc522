// What it means for a farm's records to agree, by nothing but counting fish. None of this runs. The
// ledger is proved to have these counts, and to refuse just the farms that don't agree.
import ./farm { Entry, Farm, Harvest, Movement }
import ./units { Day }

pub spec fn agrees(farm: Farm) -> Bool {
  every day: Day { agrees_on(farm, day) }
}

pub spec fn agrees_on(farm: Farm, day: Day) -> Bool {
  opaque

  (every at, movement in farm.movements {
    if movement.day == day and movement.origin is :pen(from) {
      movement.count <= count_on(farm, from, day - 1) + net_moved(farm.movements[..at], day, from)
    }
  })
    and every at, pen in farm.pens {
      is_possible(
        pen.entry(day),
        count_on(farm, at, day - 1) + net_moved(farm.movements, day, at),
        fish_harvested(farm, at, day),
      )
    }
}

// A pen can't give up more fish than it has, and needs some left if it's to be weighed or fed.
pub spec fn is_possible(entry: Entry, morning_count: Int, harvested: Int) -> Bool {
  left = morning_count - (entry.losses else 0) - harvested
  ((entry.losses is none and harvested == 0) or left >= 0)
    and (left > 0 or (entry.sample is none and (entry.meal?.kg else 0) == 0))
}

// The fish in a pen at the end of a day: all that ever came, less all that moved out, were lost or
// were harvested.
pub spec fn count_on(farm: Farm, pen: Int, day: Int) -> Int {
  known = Day.of(day) else return 0
  lost = if farm.pens.get(pen) is some(found) { found.entry(known).losses else 0 } else { 0 }
  count_on(farm, pen, day - 1)
    + net_moved(farm.movements, day, pen)
    - lost
    - fish_harvested(farm, pen, day)
}

pub spec fn harvests_of(farm: Farm, pen: Int, day: Int) -> [Harvest] {
  farm.harvests.filter(it => it.day == day and it.pen == pen)
}

pub spec fn fish_harvested(farm: Farm, pen: Int, day: Int) -> Int {
  harvests_of(farm, pen, day).sum(it => it.count)
}

pub spec fn net_moved(movements: [Movement], day: Int, pen: Int) -> Int {
  movements.sum(movement => fish_moved(movement, day, pen))
}

spec fn fish_moved(movement: Movement, day: Int, pen: Int) -> Int {
  if movement.day != day { return 0 }
  arrived = if movement.to == pen { movement.count } else { 0 }
  left = if movement.origin is :pen(from) and from == pen { movement.count } else { 0 }
  arrived - left
}

pub spec fn has_no_record(farm: Farm, day: Day) -> Bool {
  (every movement in farm.movements { movement.day != day })
    and (every harvest in farm.harvests { harvest.day != day })
    and every pen in farm.pens { not pen.entries.has(day) }
}

pub spec fn has_no_record_after(farm: Farm, last: Day) -> Bool {
  every day: Day { day <= last or has_no_record(farm, day) }
}
