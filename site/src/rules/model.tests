// Compares the ledger with a slow model of transfers, harvests and plans, written from the rules'
// words.
import ./farm { Entry, Farm, Harvest, Meal, Movement, Plan }
import ./fixtures { small_farm }
import ./ledger { Ledger }
import ./units { Celsius, Day, DegreeDays, FishCount, FishGrams }

const start: Day = 20_000
const today: Day = start + 20
const last: Day = today + 20

type Pen = Size where it < 2
type Ago = Int where 0 <= it <= 5
type Ahead = Int where -3 <= it <= 12
type Lots = Int where 1 <= it <= 5
type Amount = Int where 0 <= it <= 2000

// These are near enough to the pens' own weights that most can be given, though not all.
type Graded = Int where 500 <= it <= 4000

// A lot is a fifth of South's fish.
const lot = 10_000

type Step =
  | lose(Pen, Ago, Amount)
  | feed(Pen, Ago, Amount)
  | measure(Pen, Ago, Celsius)
  | mark(Pen, Ahead)
  | move(Pen, Ago, Lots, Graded?)
  | harvest(Pen, Ago, Lots)
  | plan(Pen, Ahead, Lots?, DegreeDays)

fn change(edit farm: Farm, pen: Pen, day: Day, revise: fn(Entry) -> Entry) {
  farm.pens[pen].set_entry(day, revise(farm.pens[pen].entry(day)))
}

fn record(edit farm: Farm, step: Step, id: Int) {
  match step {
    :lose(pen, ago, losses) => change(edit farm, pen, today - ago, it => Entry { ..it, losses })
    :feed(pen, ago, kg) => {
      meal = Meal { kg, pellet: :mm9 }
      change(edit farm, pen, today - ago, it => Entry { ..it, meal })
    }
    :measure(pen, ago, temperature) =>
      change(edit farm, pen, today - ago, it => Entry { ..it, temperature })
    :mark(pen, ahead) =>
      change(edit farm, pen, today + ahead, it => Entry { ..it, is_fasting: true })
    :move(pen, ago, lots, grams) => farm.movements.push(Movement {
      id,
      day: today - ago,
      origin: :pen(pen),
      to: 1 - pen,
      count: lots * lot,
      weighed: grams.map(it => FishGrams(it)),
    })
    :harvest(pen, ago, lots) =>
      farm.harvests.push(Harvest { id, day: today - ago, pen, count: lots * lot })
    :plan(pen, ahead, lots, degree_days) => {
      count = lots.map(it => FishCount(it * lot))
      farm.plans.push(Plan { id, day: today + ahead, pen, count, degree_days })
    }
  }
}

// Steps that would make the records disagree are refused, as they are on the page.
fn farm_after(steps: [Step]) -> Farm {
  var farm = small_farm(start)
  for i, step in steps {
    var trial = copy farm
    record(edit trial, step, i + 3)
    _ = ledger.run(trial, today, today) catch _ { continue }
    farm = trial
  }

  farm
}

// The model takes just the temperatures from the ledger, since a fast goes by those on the sheet.
fn is_fasted_by(plan: Plan, day: Day, sheet: Ledger) -> Bool {
  if day > plan.day or day < plan.day - 14 { return false }
  for from in day + 1..=plan.day {
    tenths =
      List.filled_by(plan.day - from, i => Int(sheet.on(from + i)[plan.pen].temperature.units))
    if tenths.sum() >= plan.degree_days * 10 { return false }
  }

  true
}

data Fish { count: Int = 0, grams: Int = 0 }

fn Fish.remove(edit self, count: Int) -> Fish {
  grams = if count == 0 { 0 } else { @grams * count / @count }
  @count -= count
  @grams -= grams
  Fish { count, grams }
}

// The fish go at their own weight, unless what's left couldn't be fish.
fn Fish.send(edit self, movement: Movement) -> Int {
  each = movement.weighed else return @remove(movement.count).grams
  rest = Fish { count: @count - movement.count, grams: @grams - movement.count * each }
  if rest.count == 0 or rest.grams / rest.count < 1 { return @remove(movement.count).grams }
  self = rest
  movement.count * each
}

test "counts, weights, rations and hauls agree with a slow model" (steps: List<Step>) {
  farm = farm_after(steps)
  sheet = ledger.run_with_plans(farm, start, last, today)
  var pens = [Fish {}, Fish {}]
  for day in start..=last {
    for movement in farm.movements.filter(it => it.day == day) {
      grams: Int = match movement.origin {
        :stocked(each) => movement.count * each
        :pen(from) => pens[from].send(movement)
      }

      // Fish never arrive at another weight than they were given without its being pointed out.
      average = (grams + movement.count / 2) / movement.count
      is_other = movement.weighed is some(each) and each != average
      expect sheet.misfit_of(movement.id)?.average == if is_other { some(average) } else { none }
      pens[movement.to].grams += grams
      pens[movement.to].count += movement.count
    }

    for at, edit pen in pens {
      (entry, shown) = (farm.pens[at].entry(day), sheet.on(day)[at])
      plans = farm.plans.filter(it => it.pen == at)
      _ = pen.remove(entry.losses else 0)
      for harvest in farm.harvests.filter(it => it.pen == at and it.day == day) {
        expect sheet.harvested(harvest).grams == pen.remove(harvest.count).grams
      }

      expect (shown.fish.count, shown.fish.grams) == (pen.count, pen.grams)
      is_fasting = entry.is_fasting or plans.any(plan => is_fasted_by(plan, day, sheet))
      rate = if is_fasting { 0 } else { Int(shown.temperature.units).clamp(20, 180) }
      kg: Int = if entry.meal is some(meal) {
        meal.kg
      } else {
        (pen.grams * rate + 5_000_000) / 10_000_000
      }

      expect shown.meal.kg == kg
      pen.grams += kg * if pen.grams + pen.count / 2 >= 1030 * pen.count { 800 } else { 1000 }

      for plan in plans.filter(it => it.day == day and day >= today) {
        taken =
          pen.remove(if plan.count is some(asked) { min(asked, pen.count) } else { pen.count })
        expect sheet.planned(plan).map(it => Fish { count: it.count, grams: it.grams }) == taken
      }
    }
  }
}

test "up to today every fish is in a pen, lost or harvested, whatever is planned" (
  steps: List<Step>,
) {
  farm = farm_after(steps)
  sheet = ledger.run_with_plans(farm, start, last, today)
  var lost = 0
  for day in start..=today {
    lost += farm.pens.sum(pen => pen.entry(day).losses else 0)
    harvested = farm.harvests.filter(it => it.day <= day).sum(it => it.count)
    expect sheet.on(day).sum(pen => pen.fish.count) + lost + harvested == 150_000
  }
}
