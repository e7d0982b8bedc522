// A farm whose records are known to agree. Only such a farm is saved, or kept for Undo.
import ./census { agrees }
import ./deliveries
import ./farm { Farm }
import ./ledger { Conflict, Ledger }
import ./refusal { Refusal, refuse }
import ./units { Day }
import ./words

pub type CheckedFarm { pub readonly farm: Farm }
  claim is_sound(@farm)

// The ledger is large, so the page shares it and doesn't copy it.
pub data Projection { checked: CheckedFarm, fish: Frozen<Ledger> }

pub spec fn is_sound(farm: Farm) -> Bool { agrees(farm) and has_own_ids(farm) }

// Refuses a farm whose records contradict each other. Working out its days is what checks it.
// Without `today`, no plan takes any fish.
pub fn project(farm: Farm, from: Day, to: Day, today: Day? = none) -> Projection fails Refusal {
  claim succeeds == is_sound(farm)
  claim if succeeds { identical(result.checked.farm, farm) }
  claim if succeeds { result.fish.value == work_out(farm, from, to, today) }

  if not has_own_ids(farm) { refuse("Two records have the same number.") }
  fish = work_out(farm, from, to, today) catch conflict { refuse(explain(conflict, farm)) }
  Projection { checked: CheckedFarm { farm }, fish: Frozen.of(fish) }
}

fn work_out(farm: Farm, from: Day, to: Day, today: Day?) -> Ledger {
  if today is some(now) {
    ledger.run_with_plans(farm, from, to, now)
  } else {
    ledger.run(farm, from, to)
  }
}

fn has_own_ids(farm: Farm) -> Bool {
  not has_repeats(farm.movements.map(movement => movement.id))
    and not has_repeats(farm.harvests.map(harvest => harvest.id))
    and not has_repeats(farm.plans.map(plan => plan.id))
    and not has_repeats(deliveries.all(farm.silos).map(placed => placed.delivery.id))
}

fn has_repeats(ids: [Int]) -> Bool { Set.of(ids).size < ids.size }

fn explain(conflict: Conflict, farm: Farm) -> Text {
  (pen, day) = (farm.pens[conflict.pen].name, words.day(conflict.day))
  match conflict.reason {
    :too_few(has, needs) =>
      "{pen} would have {words.number(has)} fish on {day}, so {words.number(needs)} can't leave it."
    :nothing_to_feed => "{pen} would have no fish to feed on {day}."
    :nothing_to_weigh => "{pen} would have no fish to weigh on {day}."
  }
}
