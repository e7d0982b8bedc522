// Everything that the operator has recorded or planned. This is what's saved, and it holds no
// estimates: those are worked out from it each time, so they have nowhere to overwrite it.
import json { Json }
import ./feeding { FeedingTable }
import ./ids
import ./sea { Normals }
import ./silo { Silo }
import ./units { Celsius, DailyKg, Day, DegreeDays, FishCount, FishGrams, Losses, Name, Pellet }

// The pellet size is recorded too, so that a later weighing can't move this feed to another silo.
pub data Meal { kg: DailyKg, pellet: Pellet }

// One pen's figures for one day.
pub data Entry {
  meal: Meal? = none,
  losses: Losses? = none,
  temperature: Celsius? = none,
  sample: FishGrams? = none,
  is_fasting: Bool = false,
}

pub data Pen { name: Name, entries: Map<Day, Entry> = Map() }

// Fish are either stocked from outside, at a known weight, or transferred from another pen.
pub type Origin = stocked(FishGrams) | pen(Size)

// A pen is known by its position in the farm's list. `weighed` is the average weight of a
// transfer's fish, by the wellboat that graded them.
pub data Movement {
  key id: Int,
  day: Day,
  origin: Origin,
  to: Size,
  count: FishCount,
  weighed: FishGrams? = none,
} where weighed is none or origin is :pen(_)

// Fish that have gone to slaughter. `weighed` is their average live weight, by the slaughterhouse.
pub data Harvest { key id: Int, day: Day, pen: Size, count: FishCount, weighed: FishGrams? = none }

// A harvest that's planned, and the fast before it. With no count, it's for all the pen's fish.
pub data Plan { key id: Int, day: Day, pen: Size, count: FishCount?, degree_days: DegreeDays }

pub data Farm {
  name: Name,
  pens: List<Pen>,
  movements: List<Movement> = [],
  harvests: List<Harvest> = [],
  plans: List<Plan> = [],
  silos: List<Silo> = [],
  table: FeedingTable,
  normals: Normals,
  is_example: Bool = false,
}
  where pens.size >= 1
    and movements.all(movement => movement.is_among(pens.size))
    and harvests.all(harvest => harvest.pen < pens.size)
    and plans.all(plan => plan.pen < pens.size)

pub Meal is Json
pub Entry is Json
pub Pen is Json
pub Origin is Json
pub Movement is Json
pub Harvest is Json
pub Plan is Json
pub Farm is Json

pub Movement is ids.Record {
  fn record_id(self) -> Int { @id }

  fn with_id(self, id: Int) -> Movement { Movement { ..self, id } }
}

pub Harvest is ids.Record {
  fn record_id(self) -> Int { @id }

  fn with_id(self, id: Int) -> Harvest { Harvest { ..self, id } }
}

pub Plan is ids.Record {
  fn record_id(self) -> Int { @id }

  fn with_id(self, id: Int) -> Plan { Plan { ..self, id } }
}

// The recorded feed, unless it's 0 kg, which has no pellet size to keep.
pub fn Entry.feed_given(self) -> Meal? {
  if @meal is some(meal) and meal.kg > 0 { meal } else { none }
}

pub fn Movement.is_among(self, pen_count: Size) -> Bool {
  if @origin is :pen(from) and (from >= pen_count or from == @to) { return false }
  @to < pen_count
}

pub fn Movement.touches(self, pen: Size) -> Bool { @to == pen or @origin == :pen(pen) }

pub fn Plan.takes_of(self, in_pen: Int) -> Int {
  if @count is some(asked) { min(asked, in_pen) } else { in_pen }
}

pub fn Pen.entry(self, day: Day) -> Entry { @entries.get(day) else Entry {} }

pub fn Pen.set_entry(edit self, day: Day, entry: Entry) {
  claim @entry(day) == entry
  claim every other: Day { other == day or @entry(other) == old @entry(other) }
  claim @name == old @name

  if entry == Entry {} { _ = @entries.swap_remove(day) } else { @entries[day] = entry }
}

// Returns every day on which something is recorded or planned, in no order.
pub fn Farm.recorded_days(self) -> List<Day> {
  claim every movement in @movements { result.has(movement.day) }
  claim every harvest in @harvests { result.has(harvest.day) }
  claim every plan in @plans { result.has(plan.day) }
  claim every pen in @pens {
    every day, _ in pen.entries { result.has(day) }
  }

  claim every silo in @silos {
    (every day, _ in silo.soundings { result.has(day) })
      and every delivery in silo.deliveries { result.has(delivery.day) }
  }

  var days = @movements.map(movement => movement.day)
  days.append(@harvests.map(harvest => harvest.day))
  days.append(@plans.map(plan => plan.day))
  for pen in @pens { days.append(pen.entries.keys()) }
  for silo in @silos {
    days.append(silo.soundings.keys())
    days.append(silo.deliveries.map(delivery => delivery.day))
  }

  days
}
