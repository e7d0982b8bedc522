import ./files
import ./fixtures { fed, plan_for, small_farm }
import ./layout
import ./refusal { Refusal }

// This is 1 March, and the plan fasts South from the 4th to the 8th.
const start: Day = 20_878

fn planned() -> Farm { Farm { ..small_farm(start), plans: [plan_for(start + 7)] } }

fn shown(farm: Farm, today: Day) -> Ledger { ledger.run_with_plans(farm, today, today, today) }

fn marked_dates(farm: Farm) -> List<Int> {
  pen = farm.pens[1]
  pen.entries.keys().filter(day => pen.entry(day).is_fasting).map(day => day - start + 1).sorted()
}

test "a plan that's changed, deleted or completed leaves its fasting days before today marked" {
  var farm = planned()
  today: Day = start + 5
  fish = shown(farm, today)
  match each(0..4) {
    0 => _ = put(edit farm, plan_for(start + 11), fish, today)
    1 => _ = put(edit farm, Plan { ..farm.plans[0], pen: 0 }, fish, today)
    2 => remove(edit farm, 1, fish, today)
    else => complete(edit farm, 1, Harvest { id: 0, day: today, pen: 1, count: 9 }, fish, today)
  }

  expect marked_dates(farm) == [4, 5] and farm.pens[0].entries.is_empty()
}

test "a day that was fed isn't marked, and one that the operator marked stays" {
  var farm = planned()
  farm.pens[1].set_entry(start + 3, fed(70, :mm9))
  farm.pens[1].set_entry(start + 6, Entry { is_fasting: true })
  remove(edit farm, 1, shown(farm, start + 5), start + 5)
  expect marked_dates(farm) == [5, 7] and farm.pens[1].entry(start + 3) == fed(70, :mm9)
}

test "no day is marked before the pen had fish, or after the plan's own" {
  var farm = Farm { ..small_farm(start), plans: [plan_for(start + 1)] }
  remove(edit farm, 1, shown(farm, start + 60), start + 60)
  expect marked_dates(farm) == [1, 2]
}

test "saving a plan as it was changes nothing" {
  var farm = planned()
  put(edit farm, plan_for(start + 7), shown(farm, start + 5), start + 5)
  expect farm == planned()
}

test "a plan is for a day from today to the projection's end" {
  var farm = small_farm(start)
  fish = shown(farm, start)
  for ahead in [0, 180] {
    put(edit farm, plan_for(start + ahead, id: new_id), fish, start)
  }

  expect farm.plans.map(plan => plan.id) == [1, 2]
  expect put(edit farm, plan_for(start + each(-1, 181)), fish, start) fails Refusal { .. }
}

test "a pen that's removed takes just its own plans with it, and clearing takes them all" {
  var farm = planned()
  _ = farm.movements.remove(0)
  farm.plans.push(Plan { ..plan_for(start, id: 2), pen: 0 })
  layout.remove_pen(edit farm, 0)
  expect farm.plans == [Plan { ..plan_for(start + 7), pen: 0 }] and farm.pens[0].name == "South"
  layout.clear_records(edit farm)
  expect farm.plans.is_empty()
}

test "a backup opens with any plan, which gets a number that can be used" {
  var farm = planned()
  farm.pens[1].set_entry(start + 9, Entry { losses: 50_000 })
  farm.plans.push(Plan { ..plan_for(start - 40, count: 2_000_000, id: 2), pen: 2 })
  expected = copy farm
  farm.plans[1].id = each(2, 0, Int.max_value())
  expect files.read_backup(files.backup(farm)) == expected
}
