// Records stockings and transfers.
import ./farm { Farm, Movement }
import ./refusal { check_has_come, refuse }
import ./units { Day }

// A movement that hasn't been saved yet has this id.
pub const new_id = 0

// Adds a movement, or replaces the one that has its id. That keeps its place, since those on one
// day happen in the order that they were recorded.
pub fn put(edit farm: Farm, movement: Movement, today: Day) {
  claim succeeds
    == (refusal.can_be_recorded(movement.day, today) and movement.is_among(farm.pens.size))
  claim if fails { identical(farm, old farm) }
  claim identical(farm, Farm { ..old farm, movements: farm.movements })

  // Every other movement keeps its place, its pens and its fish.
  claim if succeeds {
    before = old farm.movements
    if movement.id != new_id and before.find_where(it => it.id == movement.id) is some(at) {
      farm.movements == before.with_item_at(at, movement)
    } else {
      farm.movements.last() is some(added)
        and farm.movements == before + [Movement { ..movement, id: added.id }]
        and added.id != new_id
        and every other in before { other.id != added.id }
    }
  }

  check_has_come(movement.day, today)
  if movement.origin == :pen(movement.to) { refuse("Choose two different pens.") }
  if not movement.is_among(farm.pens.size) { refuse("That pen has been removed.") }

  if movement.id != new_id and farm.movements.find_where(it => it.id == movement.id) is some(at) {
    farm.movements[at] = movement
  } else {
    farm.movements.push(Movement { ..movement, id: unused_id(farm.movements) })
  }
}

fn unused_id(movements: [Movement]) -> Int {
  claim result > new_id and every movement in movements { movement.id < result }

  max(movements.map(it => it.id).max() else new_id, new_id) + 1
}

pub fn remove(edit farm: Farm, id: Int) {
  claim identical(farm, Farm { ..old farm, movements: farm.movements })
  claim farm.movements == (old farm.movements).filter(movement => movement.id != id)

  farm.movements.retain(movement => movement.id != id)
}
