// Records stockings and transfers.
import ./farm { Farm, Movement }
import ./refusal { check_has_come, refuse }
import ./units { Day }

// A movement that hasn't been saved yet has this id.
pub const new_id = 0

// Adds a movement, or replaces the one that has its id. That keeps its place, since those on one
// day happen in the order that they were recorded.
pub fn put(edit farm: Farm, movement: Movement, today: Day) {
  check_has_come(movement.day, today)
  if movement.origin == :pen(movement.to) { refuse("Choose two different pens.") }
  if not movement.is_among(farm.pens.size) { refuse("That pen has been removed.") }

  if farm.movements.find_where(it => it.id == movement.id) is some(at) {
    farm.movements[at] = movement
  } else {
    highest = farm.movements.map(it => it.id).max() else new_id
    farm.movements.push(Movement { ..movement, id: highest + 1 })
  }
}

pub fn remove(edit farm: Farm, id: Int) { farm.movements.retain(movement => movement.id != id) }
