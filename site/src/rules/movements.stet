// Records stockings and transfers.
import ./farm { Farm, Movement }
import ./ids { new_id }
import ./refusal { check_has_come, refuse }
import ./units { Day }

// Adds a movement, or replaces the one that has its id, and returns that id.
pub fn put(edit farm: Farm, movement: Movement, today: Day) -> ignorable Int {
  claim succeeds
    == (refusal.can_be_recorded(movement.day, today) and movement.is_among(farm.pens.size))
  claim if fails { identical(farm, old farm) }
  claim identical(farm, Farm { ..old farm, movements: farm.movements })

  // Every other movement keeps its place, its pens and its fish.
  claim if succeeds {
    before = old farm.movements
    if movement.id != new_id and before.find_where(it => it.id == movement.id) is some(at) {
      result == movement.id and farm.movements == before.with_item_at(at, movement)
    } else {
      farm.movements == before + [Movement { ..movement, id: result }]
        and result != new_id
        and every other in before { other.id != result }
    }
  }

  check_has_come(movement.day, today)
  if movement.origin == :pen(movement.to) { refuse("Choose two different pens.") }
  if not movement.is_among(farm.pens.size) { refuse("That pen has been removed.") }
  ids.put(edit farm.movements, movement)
}

pub fn remove(edit farm: Farm, id: Int) {
  claim identical(farm, Farm { ..old farm, movements: farm.movements })
  claim farm.movements == (old farm.movements).filter(movement => movement.id != id)

  farm.movements.retain(movement => movement.id != id)
}
