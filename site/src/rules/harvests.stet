// Records harvests.
import ./farm { Farm, Harvest }
import ./ids { new_id }
import ./refusal { check_has_come, refuse }
import ./units { Day }

// Adds a harvest, or replaces the one that has its id, and returns that id.
pub fn put(edit farm: Farm, harvest: Harvest, today: Day) -> ignorable Int {
  claim succeeds == (refusal.can_be_recorded(harvest.day, today) and harvest.pen < farm.pens.size)
  claim if fails { identical(farm, old farm) }
  claim identical(farm, Farm { ..old farm, harvests: farm.harvests })
  claim if succeeds { is_put(old farm.harvests, harvest, farm.harvests) }
  claim if succeeds { farm.harvests.has(Harvest { ..harvest, id: result }) }

  check_has_come(harvest.day, today)
  if harvest.pen >= farm.pens.size { refuse("That pen has been removed.") }
  ids.put(edit farm.harvests, harvest)
}

// It's there as it was entered, and every other harvest keeps its place, its pen and its fish.
pub spec fn is_put(before: [Harvest], harvest: Harvest, after: [Harvest]) -> Bool {
  if harvest.id != new_id and before.find_where(it => it.id == harvest.id) is some(at) {
    after == before.with_item_at(at, harvest)
  } else {
    after.last() is some(added)
      and after == before + [Harvest { ..harvest, id: added.id }]
      and added.id != new_id
      and every other in before { other.id != added.id }
  }
}

pub fn remove(edit farm: Farm, id: Int) {
  claim identical(farm, Farm { ..old farm, harvests: farm.harvests })
  claim farm.harvests == (old farm.harvests).filter(harvest => harvest.id != id)

  farm.harvests.retain(harvest => harvest.id != id)
}
