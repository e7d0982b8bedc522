// Puts a record into words, for the sheet, the forms, Logbook and the notices.
import ./rules/farm { Farm, Harvest, Movement, Plan }
import ./rules/ledger { Ledger, Misfit }
import ./rules/units { Day, FishGrams }
import ./rules/words { number }

pub fn movement(farm: Farm, moved: Movement) -> Text {
  (fish, to) = (number(moved.count), farm.pens[moved.to].name)
  match moved.origin {
    :stocked(grams) => "{fish} fish of {number(grams)} g stocked in {to}"
    :pen(from) => "{fish} fish{of_weight(moved.weighed)} moved from {farm.pens[from].name} to {to}"
  }
}

// The same, followed by why its weight isn't used, if it isn't.
pub fn movement_in_full(farm: Farm, fish: Ledger, moved: Movement) -> Text {
  misfit = fish.misfit_of(moved.id) else return movement(farm, moved)
  "{movement(farm, moved)}. {unused_weight(farm, misfit)}"
}

// Says why a transfer's weight isn't used, in a sentence that has no full stop yet.
pub fn unused_weight(farm: Farm, misfit: Misfit) -> Text {
  pen = farm.pens[misfit.from].name
  why = if misfit.is_whole_pen {
    "No fish stay in {pen}, so the moved fish"
  } else {
    "{pen} can't spare that weight, so they"
  }

  "{why} count at its average, {number(misfit.average)} g"
}

pub fn harvest(farm: Farm, taken: Harvest) -> Text {
  each = of_weight(taken.weighed)
  "{number(taken.count)} fish{each} harvested from {farm.pens[taken.pen].name}"
}

fn of_weight(weighed: FishGrams?) -> Text { weighed.map(grams => " of {number(grams)} g") else "" }

// As in "harvest 500 fish from Pen 1", to follow the words "plan to".
pub fn aim_of(farm: Farm, plan: Plan) -> Text {
  fish = plan.count.map(count => number(count)) else "all the"
  "harvest {fish} fish from {farm.pens[plan.pen].name}"
}

// Returns why a plan doesn't get the fish that it asks for, if it doesn't.
pub fn plan_trouble(farm: Farm, fish: Ledger, plan: Plan, today: Day) -> Text? {
  pen = farm.pens[plan.pen].name
  if plan.day < today { return "Its day has passed, so it isn't counted." }
  taken = fish.planned(plan)
    else return "It isn't counted, since {pen} has a later record that needs fish."
  if taken.count == 0 { return "{pen} will have no fish left for it." }
  if plan.count is some(asked) and asked > taken.count {
    return "It asks for too many, and takes the {number(taken.count)} that will be left."
  }

  none
}
