// A form knows a pen or a silo by its position, and a record by its id. Another tab can give
// those a new meaning, so these compare the farm with the one that the form was opened on.
import ./deliveries
import ./farm { Farm }
import ./ids
import ./refusal { refuse }

// What a form is about. A record is given by its id, and a silo's level has none.
pub type Subject = movement(Int) | harvest(Int) | plan(Int) | delivery(Int) | level

// Refuses if the subject has changed, or the pens or silos that its form offers. A new record is in
// neither farm, so it counts as unchanged.
pub fn check(opened_on: Farm, farm: Farm, subject: Subject) {
  if subject is :delivery(_) | :level {
    check_silos(opened_on, farm)
  } else {
    check_pens(opened_on, farm)
  }

  match subject {
    :movement(id) => check_record(opened_on.movements, farm.movements, id, "this record")
    :harvest(id) => check_record(opened_on.harvests, farm.harvests, id, "this harvest")
    :plan(id) => check_record(opened_on.plans, farm.plans, id, "this plan")
    :delivery(id) => if deliveries.find(opened_on.silos, id) != deliveries.find(farm.silos, id) {
      refuse_for("this delivery")
    }
    :level => {}
  }
}

fn check_record<T: ids.Record + Copy + Equal>(before: [T], after: [T], id: Int, what: Str) {
  if ids.find(before, id) != ids.find(after, id) { refuse_for(what) }
}

fn check_pens(opened_on: Farm, farm: Farm) {
  if not only_adds(opened_on.pens.map(it => Text(it.name)), farm.pens.map(it => Text(it.name))) {
    refuse_for("the pens")
  }
}

fn check_silos(opened_on: Farm, farm: Farm) {
  if not only_adds(opened_on.silos.map(it => Text(it.name)), farm.silos.map(it => Text(it.name))) {
    refuse_for("the silos")
  }
}

fn only_adds(before: [Text], after: [Text]) -> Bool {
  before.size <= after.size and after[..before.size] == before
}

fn refuse_for(what: Str) {
  refuse("Another tab has changed {what}. Close this, and open it again.")
}
