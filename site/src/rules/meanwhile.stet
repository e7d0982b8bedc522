// A form knows a pen or a silo by its position, and a record by its number. Another tab can give
// those a new meaning, so these compare the farm with the one that the form was opened on.
import ./deliveries
import ./farm { Farm }
import ./refusal { refuse }

pub fn check_pens(opened_on: Farm, farm: Farm) {
  if not only_adds(opened_on.pens.map(it => Text(it.name)), farm.pens.map(it => Text(it.name))) {
    refuse_for("the pens")
  }
}

pub fn check_silos(opened_on: Farm, farm: Farm) {
  if not only_adds(opened_on.silos.map(it => Text(it.name)), farm.silos.map(it => Text(it.name))) {
    refuse_for("the silos")
  }
}

// A new record is in neither farm, so it passes.
pub fn check_movement(opened_on: Farm, farm: Farm, id: Int) {
  check_pens(opened_on, farm)
  was = opened_on.movements.first_where(it => it.id == id)
  if farm.movements.first_where(it => it.id == id) != was { refuse_for("this record") }
}

pub fn check_harvest(opened_on: Farm, farm: Farm, id: Int) {
  check_pens(opened_on, farm)
  was = opened_on.harvests.first_where(it => it.id == id)
  if farm.harvests.first_where(it => it.id == id) != was { refuse_for("this harvest") }
}

pub fn check_plan(opened_on: Farm, farm: Farm, id: Int) {
  check_pens(opened_on, farm)
  was = opened_on.plans.first_where(it => it.id == id)
  if farm.plans.first_where(it => it.id == id) != was { refuse_for("this plan") }
}

pub fn check_delivery(opened_on: Farm, farm: Farm, id: Int) {
  check_silos(opened_on, farm)
  was = deliveries.find(opened_on.silos, id)
  if deliveries.find(farm.silos, id) != was { refuse_for("this delivery") }
}

fn only_adds(before: [Text], after: [Text]) -> Bool {
  before.size <= after.size and after[..before.size] == before
}

fn refuse_for(what: Str) {
  refuse("Another tab has changed {what}. Close this, and open it again.")
}
