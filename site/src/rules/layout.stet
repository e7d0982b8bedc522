// Adds, names and removes the farm's pens and silos.
import ./farm { Farm, Harvest, Movement, Pen, Plan }
import ./refusal { refuse }
import ./silo { Silo }
import ./units { Name }

const usual_capacity = 50_000

pub fn name_from(text: Str) -> Name {
  Name.of(Text(text.trim())) else refuse("A name can't be blank, or longer than about 60 letters.")
}

pub fn add_pen(edit farm: Farm) {
  claim identical(farm, Farm { ..old farm, pens: farm.pens })
  claim farm.pens.last() is some(added)
    and added.entries.is_empty()
    and identical(farm.pens, old farm.pens + [added])

  farm.pens.push(Pen { name: unused_name("Pen", farm.pens.map(pen => Text(pen.name))) })
}

pub fn add_silo(edit farm: Farm) {
  claim identical(farm, Farm { ..old farm, silos: farm.silos })
  claim farm.silos.last() is some(added) and identical(farm.silos, old farm.silos + [added])

  name = unused_name("Silo", farm.silos.map(silo => Text(silo.name)))
  farm.silos.push(Silo { name, capacity: farm.silos.last()?.capacity else usual_capacity })
}

// Only a pen that has never had fish can go, since the counts of the others may rest on it. Its
// plans go with it.
pub fn remove_pen(edit farm: Farm, index: Size) {
  require index < farm.pens.size
  claim succeeds
    == (old farm.pens.size > 1
      and not (old farm.movements).any(it => it.touches(index))
      and not (old farm.harvests).any(it => it.pen == index))
  claim if fails { identical(farm, old farm) }
  claim identical(farm, Farm {
    ..old farm,
    pens: farm.pens,
    movements: farm.movements,
    harvests: farm.harvests,
    plans: farm.plans,
  })

  claim if succeeds { identical(farm.pens, (old farm.pens).without(index)) }

  // Every movement stays as it was, between the pens that it was between.
  claim farm.movements.size == old farm.movements.size
  claim if succeeds {
    every at, was in old farm.movements { is_same_movement(was, farm.movements[at], index) }
  }

  claim every at, was in old farm.movements {
    identical(farm.pens[farm.movements[at].to], (old farm.pens)[was.to])
  }

  // So does every harvest.
  claim farm.harvests.size == old farm.harvests.size
  claim if succeeds {
    every at, was in old farm.harvests {
      now = farm.harvests[at]
      now == Harvest { ..was, pen: now.pen } and former_position(now.pen, index) == was.pen
    }
  }

  // And so does every other pen's plan.
  spec kept = (old farm.plans).filter(it => it.pen != index)
  claim if succeeds {
    farm.plans.size == kept.size and every at, was in kept {
      now = farm.plans[at]
      now == Plan { ..was, pen: now.pen } and former_position(now.pen, index) == was.pen
    }
  }

  if farm.pens.size == 1 { refuse("A farm needs at least one pen.") }
  if farm.movements.any(movement => movement.touches(index))
      or farm.harvests.any(it => it.pen == index) {
    refuse("{farm.pens[index].name} has had fish, so it has to stay in the records.")
  }

  farm.movements = farm.movements.map(movement => renumbered(movement, index))
  farm.harvests = farm.harvests.map(it => Harvest { ..it, pen: new_position(it.pen, index) })
  farm.plans = farm.plans
    .filter(it => it.pen != index)
    .map(it => Plan { ..it, pen: new_position(it.pen, index) })
  _ = farm.pens.remove(index)
}

spec fn is_same_movement(was: Movement, now: Movement, removed: Size) -> Bool {
  now == Movement { ..was, origin: now.origin, to: now.to }
    and former_position(now.to, removed) == was.to
    and match now.origin {
      :stocked(_) => now.origin == was.origin
      :pen(from) => was.origin is :pen(former) and former_position(from, removed) == former
    }
}

spec fn former_position(pen: Size, removed: Size) -> Int {
  if pen < removed { pen } else { pen + 1 }
}

pub fn clear_records(edit farm: Farm) {
  farm.movements.clear()
  farm.harvests.clear()
  farm.plans.clear()
  for edit pen in farm.pens { pen = Pen { name: pen.name } }
  for edit silo in farm.silos { silo = Silo { name: silo.name, capacity: silo.capacity } }
  if farm.is_example { farm.name = "My farm" }
  farm.is_example = false
}

fn renumbered(movement: Movement, removed: Size) -> Movement {
  var moved = movement
  if moved.to > removed { moved.to -= 1 }
  if moved.origin is :pen(from) and from > removed { moved.origin = :pen(from - 1) }
  moved
}

fn new_position(pen: Size, removed: Size) -> Size {
  if pen > removed { pen - 1 } else { pen }
}

fn unused_name(kind: Str, taken: [Text]) -> Name {
  var number = taken.size + 1
  while taken.has("{kind} {number}") { number += 1 }
  "{kind} {number}"
}
