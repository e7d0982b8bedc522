import ./farm { Entry }
import ./fixtures { fed, graded, plan_for, small_farm }

const start: Day = 20_000

fn five_days(farm: Farm, pen: Size) -> List<PenDay> {
  run(farm, start, start + 4).days.map(pens => pens[pen])
}

fn transfer_of(count: units.FishCount, day: Day, from: Size, to: Size) -> Movement {
  Movement { id: 9, day, origin: :pen(from), to, count }
}

test "rations follow the fish as they grow, and the pellet changes with them" {
  days = five_days(small_farm(start), 0)
  expect days.map(day => day.meal.kg) == [1000, 1010, 1020, 1030, 1039]
  expect days.map(day => day.fish.fish_grams()) == [1000, 1010, 1020, 1030, 1039]
  expect days.map(day => day.meal.pellet.millimeters) == ["6", "6", "6", "9", "9"]
}

test "recorded feed is what the fish grow on, and a fasting day has neither feed nor growth" {
  var farm = small_farm(start)
  farm.pens[0].set_entry(start, Entry { ..fed(500, :mm9), is_fasting: true })
  farm.pens[0].set_entry(start + 1, Entry { is_fasting: true })
  days = five_days(farm, 0)[..3]
  expect days.map(day => day.basis) == [:recorded, :fasting, :projected]
  expect days.map(day => day.meal.kg) == [500, 0, 1005]
  expect days[0].meal.pellet == :mm9 and days[0].ration.kg == 1000
}

test "a cold reading lowers that pen's appetite on the days after it" {
  var farm = small_farm(start)
  farm.pens[0].set_entry(start, Entry { temperature: 4.0 })
  expect five_days(farm, 0)[..2].map(day => day.meal.kg) == [400, 412]
  expect five_days(farm, 1)[0].meal.kg == 1000
}

test "a sample replaces the estimate from that day on" {
  var farm = small_farm(start)
  farm.pens[0].set_entry(start + 2, Entry { sample: 1016 })
  days = five_days(farm, 0)
  expect days.map(day => day.fish.fish_grams()) == [1000, 1010, 1016, 1026, 1036]
  expect days[2].weighing?.biological_fcr() == 1.26
}

test "fish can be lost in the pen that they were moved to that morning" {
  var farm = small_farm(start)
  farm.movements.push(transfer_of(40_000, start + 1, 0, 2))
  farm.pens[2].set_entry(start + 1, Entry { losses: 10 })
  pens = run(farm, start, start + 1).on(start + 1)
  expect pens.map(pen => pen.fish.count) == [60_000, 50_000, 39_990]
  expect pens.map(pen => pen.fish.fish_grams()) == [1010, 2016, 1010]
}

test "the weight goes through two transfers in their order, then the dead, and then the feed" {
  var farm = small_farm(start)
  farm.movements.push(transfer_of(25_000, start, 1, 0))
  farm.movements.push(transfer_of(5000, start, 0, 2))
  farm.pens[2].set_entry(start, Entry { ..fed(50, :mm6), losses: 1000 })
  pens = run(farm, start, start + 1).on(start)

  // North mixes 100 t with 50 t from South, so the fish that it passes on weigh 1,200 g.
  expect pens.map(pen => pen.fish.grams) == [144_000_000, 50_000_000, 4_800_000]

  // The FCR is that of the fish's row, 1.25, whatever size they were given.
  expect pens[2].evening.grams == 4_840_000
}

test "a record that can't be true is reported, even past the days asked for" {
  var farm = small_farm(start)
  farm.movements.push(transfer_of(50_000, start + 20, 1, 2))
  farm.pens[1].set_entry(start + 3, Entry { losses: 1 })
  expect run(farm, start, start) fails Conflict { pen: 1, reason: :too_few(49_999, 50_000), .. }
}

test "an empty pen can't be fed, weighed or lose fish" {
  var farm = small_farm(start)
  farm.pens[2].set_entry(start, fed(1, :mm6))
  expect run(farm, start, start) fails Conflict { pen: 2, reason: :nothing_to_feed, .. }
  farm.pens[2].set_entry(start, Entry { sample: 900 })
  expect run(farm, start, start) fails Conflict { pen: 2, reason: :nothing_to_weigh, .. }
  farm.pens[2].set_entry(start, Entry { losses: 1 })
  expect run(farm, start, start) fails Conflict { pen: 2, reason: :too_few(0, 1), .. }
}

type Pen3 = Size where it < 3
type Offset = Int where 0 <= it < 4
type Few = Int where 1 <= it <= 9

type Step =
  | stock(Offset, Pen3, Few, units.FishGrams)
  | move(Offset, Pen3, Pen3, Few)
  | lose(Offset, Pen3, Few)
  | harvest(Offset, Pen3, Few)
  | plan(Offset, Pen3, Few?)

fn record(edit farm: Farm, step: Step) {
  match step {
    :stock(offset, to, count, grams) => farm.movements.push(Movement {
      id: 0,
      day: start + offset,
      origin: :stocked(grams),
      to,
      count,
    })
    :move(offset, from, to, count) => if from != to {
      farm.movements.push(transfer_of(count, start + offset, from, to))
    }
    :lose(offset, pen, losses) => farm.pens[pen].set_entry(start + offset, Entry { losses })
    :harvest(offset, pen, count) =>
      farm.harvests.push(Harvest { id: 0, day: start + offset, pen, count })
    :plan(offset, pen, count) => farm.plans.push(Plan {
      ..plan_for(start + offset, count: count.map(it => units.FishCount(it))),
      pen,
    })
  }
}

// Counts the fish with nothing but sums, and returns none if a pen would ever go below zero.
fn counted_by_hand(farm: Farm) -> List<Int>? {
  var counts = List.filled(3, 0)
  for day in start..start + 4 {
    for movement in farm.movements.filter(it => it.day == day) {
      if movement.origin is :pen(from) { counts[from] -= movement.count }
      counts[movement.to] += movement.count
      if counts.any(count => count < 0) { return none }
    }

    for i, pen in farm.pens { counts[i] -= pen.entry(day).losses else 0 }
    for harvest in farm.harvests.filter(it => it.day == day) {
      counts[harvest.pen] -= harvest.count
    }

    if counts.any(count => count < 0) { return none }
  }

  counts
}

test "records are refused exactly when a plain count would go below zero" (steps: List<Step>) {
  var farm = Farm { ..small_farm(start), movements: [] }
  for step in steps {
    var trial = copy farm
    record(edit trial, step)
    counts = some(run(trial, start, start + 3).on(start + 3).map(pen => pen.fish.count)) catch _ {
      none
    }

    expect counts == counted_by_hand(trial)

    // Plans make no difference to that, even when there are records after them.
    expect ((run_with_plans(trial, start, start, start).days.size > 0) catch _ { false })
      == (counts is not none)
    if counts is not none { farm = trial }
  }
}

test "a transfer leaves that morning's fish and weight as they'd be without it" (
  count: units.FishCount,
  to: Pen3,
  weighed: units.FishGrams?,
) {
  var farm = small_farm(start)
  before = run(farm, start, start + 3).days[3]
  farm.movements.push(Movement {
    ..transfer_of(min(count, 100_000), start + 3, 0, max(to, 1)),
    weighed,
  })

  after = run(farm, start, start + 3).days[3]
  expect after.sum(pen => pen.fish.count) == 150_000
  expect after.sum(pen => pen.fish.grams) == before.sum(pen => pen.fish.grams)
}

test "a transfer's weight is used so long as fish stay, with a gram or more each" {
  (count, weighed, south, spare) = each(
    (20_000, 2300, 54_000_000, 46_000_000),
    (49_999, 1, 99_950_001, 49_999),
    (25_000, 3999, 25_000, 99_975_000),
    (25_000, 4000, 50_000_000, 50_000_000),
    (45_000, 2300, 10_000_000, 90_000_000),
    (50_000, 2001, 0, 100_000_000),
    (50_000, 1999, 0, 100_000_000),
  )
  var farm = small_farm(start)
  farm.movements.push(graded(start, count, weighed))
  expect run(farm, start, start).on(start)[1..].map(pen => pen.fish.grams) == [south, spare]
}

test "a plan's fast can leave a pen too light for a transfer's weight, and nothing is refused" {
  var farm = small_farm(start)
  farm.movements.push(graded(start + 3, 48_000, 2100))
  expect five_days(farm, 2)[3].fish.fish_grams() == 2100
  farm.plans.push(plan_for(start + 3))
  expect run_with_plans(farm, start, start, start + 3).on(start + 3)[2].fish.fish_grams() == 2000
}

fn fish_taken(farm: Farm, today: Day) -> List<Int?> {
  fish = run_with_plans(farm, start, start + 9, today)
  farm.plans.map(plan => fish.planned(plan)?.count)
}

test "a plan's fish leave at the end of its day, with what they've grown on it" {
  var farm = Farm { ..small_farm(start), plans: [plan_for(start)] }
  farm.pens[1].set_entry(start, fed(900, :mm9))
  fish = run_with_plans(farm, start, start + 1, start)
  expect fish.days.map(pens => (pens[1].fish.count, Int(pens[1].meal.kg)))
    == [(50_000, 900), (0, 0)]
  expect fish.planned(farm.plans[0])?.grams == 100_720_000
}

test "plans take what's there, by day and then in the order entered, unless their day has passed" {
  var farm = small_farm(start)
  farm.plans = [
    plan_for(start + 3, count: 30_000, id: 9),
    plan_for(start + 3, count: 30_000, id: 2),
    plan_for(start + 3, id: 3),
    plan_for(start + 1, count: 5000, id: 4),
  ]
  expect fish_taken(farm, start + 1) == [30_000, 15_000, 0, 5000]
  expect fish_taken(farm, start + 2) == [30_000, 20_000, 0, none]
}

test "a plan for all takes more fish than could be typed" {
  var farm = Farm { ..small_farm(start), plans: [plan_for(start)] }
  farm.movements.push(Movement { ..farm.movements[1], id: 3, count: 2_000_000 })
  expect fish_taken(farm, start) == [2_050_000]
}

test "a plan gives way to a later record only if that needs its fish" {
  var farm = small_farm(start)
  farm.plans = [
    plan_for(start + 1, count: 49_000),
    plan_for(start + 2, id: 2),
    Plan { ..plan_for(start + 2, id: 3), pen: 0 },
  ]
  farm.pens[1].set_entry(start + 400, each(Entry { losses: 1000 }, fed(1, :mm9), Entry {
    sample: 900,
  }))

  expect fish_taken(farm, start) == [49_000, none, 100_000]

  farm.pens[1].set_entry(start + 400, Entry { losses: 50_001 })
  expect fish_taken(farm, start) fails Conflict { reason: :too_few(50_000, 50_001), .. }
}
