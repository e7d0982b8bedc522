// Makes, changes, deletes and completes planned harvests. `fish` is the ledger that the sheet
// shows, from before the change.
import ./farm { Entry, Farm, Harvest, Pen, Plan }
import ./harvests
import ./ids { new_id }
import ./ledger { Ledger }
import ./refusal { refuse }
import ./units { Day, DegreeDays }
import ./words

pub const usual_degree_days: DegreeDays = 40

// Adds a plan, or replaces the one that has its id, and returns that id.
pub fn put(edit farm: Farm, plan: Plan, fish: Ledger, today: Day) -> ignorable Int {
  claim succeeds == (today <= plan.day <= today + 180 and plan.pen < old farm.pens.size)
  claim if fails { identical(farm, old farm) }
  claim identical(farm, Farm { ..old farm, pens: farm.pens, plans: farm.plans })
  claim if succeeds {
    before = old farm.plans
    if plan.id != new_id and before.find_where(it => it.id == plan.id) is some(at) {
      result == plan.id
        and farm.plans == before.with_item_at(at, plan)
        and if before[at] == plan {
          identical(farm.pens, old farm.pens)
        } else {
          keeps_fast(old farm.pens, farm.pens, plan.id, fish, today)
        }
    } else {
      farm.plans == before + [Plan { ..plan, id: result }]
        and identical(farm.pens, old farm.pens)
        and result != new_id
        and every other in before { other.id != result }
    }
  }

  if plan.day < today or plan.day > today + units.days_ahead {
    refuse("A harvest can be planned from today to {words.day(today + units.days_ahead)}.")
  }

  if plan.pen >= farm.pens.size { refuse("That pen has been removed.") }

  if plan.id != new_id and ids.find(farm.plans, plan.id) is some(was) and was != plan {
    mark_past_fast(edit farm.pens, plan.id, fish, today)
  }

  ids.put(edit farm.plans, plan)
}

pub fn remove(edit farm: Farm, id: Int, fish: Ledger, today: Day) {
  claim identical(farm, Farm { ..old farm, pens: farm.pens, plans: farm.plans })
  claim farm.plans == (old farm.plans).filter(plan => plan.id != id)
  claim keeps_fast(old farm.pens, farm.pens, id, fish, today)

  mark_past_fast(edit farm.pens, id, fish, today)
  farm.plans.retain(plan => plan.id != id)
}

// Replaces a plan with the harvest that it became.
pub fn complete(edit farm: Farm, id: Int, harvest: Harvest, fish: Ledger, today: Day) {
  claim succeeds
    == (refusal.can_be_recorded(harvest.day, today) and harvest.pen < old farm.pens.size)
  claim if fails { identical(farm, old farm) }
  claim identical(farm, Farm {
    ..old farm,
    pens: farm.pens,
    harvests: farm.harvests,
    plans: farm.plans,
  })

  claim if succeeds {
    harvests.is_put(old farm.harvests, harvest, farm.harvests)
      and farm.plans == (old farm.plans).filter(plan => plan.id != id)
      and keeps_fast(old farm.pens, farm.pens, id, fish, today)
  }

  harvests.put(edit farm, harvest, today)
  remove(edit farm, id, fish, today)
}

// The fish have really gone without on these days, whatever becomes of the plan.
fn mark_past_fast(edit pens: List<Pen>, id: Int, fish: Ledger, today: Day) {
  claim keeps_fast(old pens, pens, id, fish, today)

  fast = fish.fast_of(id) else return
  at = fast.plan.pen
  for day in max(fast.first, fish.first)..min(fast.plan.day + 1, today) {
    if fish.on(day)[at].basis != :planned_fast { continue }
    pens[at].set_entry(day, Entry { ..pens[at].entry(day), is_fasting: true })
  }
}

// The plan's fasting days before today have been marked. No other day has, no mark has been taken
// away, and no figure has changed.
pub spec fn keeps_fast(before: [Pen], after: [Pen], id: Int, fish: Ledger, today: Day) -> Bool {
  after.size == before.size and every at, pen in before {
    after[at].name == pen.name and every day: Day {
      was = pen.entry(day)
      is_fasting = was.is_fasting or (day < today and shows_fast(fish, id, at, day))
      after[at].entry(day) == Entry { ..was, is_fasting }
    }
  }
}

spec fn shows_fast(fish: Ledger, id: Int, pen: Int, day: Day) -> Bool {
  fish.fast_of(id) is some(fast)
    and fast.plan.pen == pen
    and fast.first <= day <= fast.plan.day
    and fish.days.get(day - fish.first) is some(pens)
    and pens.get(pen)?.basis == :planned_fast
}
