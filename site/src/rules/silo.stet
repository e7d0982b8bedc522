// A silo on the barge, and the ways in which feed goes into it and out of it.
import json { Json }
import ./units { Day, LoadKg, Name, Pellet, SiloKg }

// What someone found in a silo on one morning, before that day's deliveries and feeding.
pub data Sounding { pellet: Pellet, kg: SiloKg }

// A delivery is only a booking until it's marked as having arrived.
pub data Delivery { key id: Int, day: Day, pellet: Pellet, kg: LoadKg, has_arrived: Bool = false }

pub data Silo {
  name: Name,
  capacity: LoadKg,
  soundings: Map<Day, Sounding> = Map(),
  deliveries: List<Delivery> = [],
}

pub Sounding is Json
pub Delivery is Json
pub Silo is Json

// A silo holds one size of pellet at a time. An empty one keeps the last size that it held, if any.
pub data Contents { pellet: Pellet? = none, kg: Int = 0 } where kg >= 0

// What became of a delivery. `blocked` and `overdue` add no feed, and `overflows` adds part of it.
pub type Outcome =
  | fits
  | overflows(left_over: Int)
  | blocked(by: Contents)
  | overdue
  | replaces(written_off: Contents)
  | overfills(excess: Int)

pub fn Contents.accepts(self, pellet: Pellet) -> Bool { @kg == 0 or @pellet == pellet }

// A delivery that has arrived is a record, so it counts in full, whatever the silo was estimated to
// hold. A booking counts only as far as it could really go in.
pub fn Contents.unload(edit self, delivery: Delivery, capacity: Int, today: Day) -> Outcome {
  // Two sizes are never mixed.
  claim if @pellet != old @pellet { @pellet == delivery.pellet and @kg <= delivery.kg }
  claim if @kg > old @kg { @pellet == delivery.pellet }
  claim if delivery.has_arrived {
    @pellet == delivery.pellet
      and @kg == delivery.kg + if (old self).accepts(delivery.pellet) { old @kg } else { 0 }
  }

  claim if not delivery.has_arrived {
    if delivery.day >= today and (old self).accepts(delivery.pellet) {
      @kg == max(old @kg, min(old @kg + delivery.kg, capacity))
    } else {
      self == old self
    }
  }

  claim @level() == unloaded((old self).level(), delivery, capacity, today)

  // What the operator is told is what happened.
  claim match result {
    :fits => (old self).accepts(delivery.pellet) and @kg == old @kg + delivery.kg
    :overflows(left_over) => left_over > 0 and @kg == old @kg + delivery.kg - left_over
    :blocked(by) => self == by and by == old self and not by.accepts(delivery.pellet)
    :overdue => self == old self and delivery.day < today
    :replaces(was) => was == old self and not was.accepts(delivery.pellet) and delivery.has_arrived
    :overfills(excess) => excess > 0 and @kg == capacity + excess and delivery.has_arrived
  }

  // No load is said to fit, or only to replace the old feed, if it leaves the silo past its brim.
  claim if result is :fits | :replaces(_) { @kg <= capacity }

  before = copy self
  if delivery.has_arrived {
    is_same_feed = @accepts(delivery.pellet)
    self = Contents {
      pellet: delivery.pellet,
      kg: delivery.kg + if is_same_feed { @kg } else { 0 },
    }

    if @kg > capacity { return :overfills(@kg - capacity) }
    return if is_same_feed { :fits } else { :replaces(before) }
  }

  if delivery.day < today { return :overdue }
  if not @accepts(delivery.pellet) { return :blocked(before) }
  taken = min(delivery.kg, max(capacity - @kg, 0))
  self = Contents { pellet: delivery.pellet, kg: @kg + taken }
  if taken == delivery.kg { :fits } else { :overflows(delivery.kg - taken) }
}

// A silo's contents for claims, whose sums have no limit.
pub spec data Level { pellet: Pellet?, kg: Int }

pub spec fn Contents.level(self) -> Level { Level { pellet: @pellet, kg: @kg } }

pub spec fn unloaded(level: Level, delivery: Delivery, capacity: Int, today: Day) -> Level {
  is_blocked = level.kg != 0 and level.pellet != delivery.pellet
  if delivery.has_arrived {
    Level { pellet: delivery.pellet, kg: delivery.kg + if is_blocked { 0 } else { level.kg } }
  } else if is_blocked or delivery.day < today {
    level
  } else {
    Level { pellet: delivery.pellet, kg: max(level.kg, min(level.kg + delivery.kg, capacity)) }
  }
}

// Of two silos with this size, the fuller isn't touched until the emptier is finished. If they're
// level, the one that's listed first goes first.
pub spec fn is_drawn_in_turn(before: [Contents], after: [Contents], pellet: Pellet) -> Bool {
  after.size == before.size and every i, first in before {
    every j, second in before {
      if first.pellet == pellet
          and second.pellet == pellet
          and (first.kg < second.kg or (first.kg == second.kg and i < j)) {
        after[i].kg == 0 or after[j].kg == second.kg
      }
    }
  }
}

pub spec fn stored(silos: [Contents], pellet: Pellet) -> Int {
  silos.sum(silo => if silo.pellet == pellet { silo.kg } else { 0 })
}

// Takes feed from the silos that hold this size, and returns how much was lacking. The emptiest
// goes first, which frees it for the next delivery.
pub fn draw(edit silos: List<Contents>, pellet: Pellet, wanted: Int) -> Int {
  require wanted >= 0
  claim silos.size == old silos.size
  claim every i, was in old silos {
    silos[i].pellet == was.pellet
      and silos[i].kg <= was.kg
      and (was.pellet == pellet or silos[i].kg == was.kg)
  }

  claim 0 <= result <= wanted
  claim stored(silos, pellet) == stored(old silos, pellet) - (wanted - result)
  claim every other: Pellet {
    other == pellet or stored(silos, other) == stored(old silos, other)
  }

  claim if result > 0 {
    every silo in silos { silo.pellet != pellet or silo.kg == 0 }
  }

  claim is_drawn_in_turn(old silos, silos, pellet)

  var lacking = wanted
  while lacking > 0 {
    // Every kilogram that's no longer lacking has left a silo of this size.
    invariant stored(silos, pellet) == stored(old silos, pellet) - (wanted - lacking)

    at = emptiest(silos, pellet) else break
    taken = min(lacking, silos[at].kg)
    silos[at].kg -= taken
    lacking -= taken
  }

  lacking
}

fn emptiest(silos: [Contents], pellet: Pellet) -> Size? {
  claim if result is some(at) {
    at < silos.size and silos[at].pellet == pellet and silos[at].kg > 0
  }

  claim if result is some(at) {
    every i, silo in silos {
      if silo.pellet == pellet and silo.kg > 0 {
        silos[at].kg < silo.kg or (silos[at].kg == silo.kg and at <= i)
      }
    }
  }

  claim if result is none {
    every silo in silos { silo.pellet != pellet or silo.kg == 0 }
  }

  var found: Size? = none
  for i, silo in silos {
    if silo.pellet != pellet or silo.kg == 0 { continue }
    if found is some(best) and silos[best].kg <= silo.kg { continue }
    found = i
  }

  found
}
