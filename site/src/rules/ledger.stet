// Works out every pen's fish, weight and feed, one day after another, from the farm's records.
//
// Within a day, fish are first stocked and transferred, in the order that those were recorded. Then
// each pen has its own day, which is in pen_day.stet. The words that the claims use, such as
// `follows`, are defined in specs/ledger.stet.
import ./census { agrees, agrees_on, count_on, net_moved }
import ./farm { Farm, Harvest, Movement, Plan }
import ./fasting { Fast }
import ./feeding
import ./pen_day { PenDay, Reason, fish_in, is_as_planned, is_tended }
import ./stock { Stock, weight_of }
import ./units { Day }

part specs/ledger

// A record that can't be true, given those before it.
pub data Conflict { day: Day, pen: Size, reason: Reason }

// A transfer whose pen couldn't give its weight, so that its fish moved at `average` grams instead.
pub data Misfit { movement: Movement, from: Size, average: Int, is_whole_pen: Bool }

// `days[i][pen]` is that pen on the day `first + i`. Only the `counted_plans` take fish.
pub data Ledger {
  first: Day,
  days: List<List<PenDay>>,
  fasts: List<Fast>,
  counted_plans: List<Plan>,
  misfits: List<Misfit>,
}

pub fn Ledger.on(self, day: Day) -> read List<PenDay> { @days[day - @first] }

pub fn Ledger.harvested(self, harvest: Harvest) -> Stock {
  @on(harvest.day)[harvest.pen].harvested.first_where(haul => haul.id == harvest.id)?.fish
    else panic("a ledger has all of its farm's harvests")
}

// Returns none if the plan isn't counted.
pub fn Ledger.planned(self, plan: Plan) -> Stock? {
  @on(plan.day)[plan.pen].planned.first_where(haul => haul.id == plan.id)?.fish
}

pub fn Ledger.fast_of(self, plan_id: Int) -> Fast? {
  @fasts.first_where(fast => fast.plan.id == plan_id)
}

pub fn Ledger.misfit_of(self, movement_id: Int) -> Misfit? {
  @misfits.first_where(misfit => misfit.movement.id == movement_id)
}

// Counts the plans whose day hasn't passed. A wrong clock can leave a record that's dated after one
// of them, and needs its fish. Then the plan gives way, so that the record is never refused.
pub fn run_with_plans(farm: Farm, from: Day, to: Day, today: Day) -> Ledger {
  claim succeeds == agrees(farm)
  claim if succeeds {
    result == run(farm, from, to, counted_plans: result.counted_plans)
  }

  claim if succeeds {
    every plan in result.counted_plans { farm.plans.has(plan) and plan.day >= today }
  }

  claim if succeeds and census.has_no_record_after(farm, today) {
    result.counted_plans == farm.plans.filter(plan => plan.day >= today)
  }

  // Up to and including today, a pen's fish follow from the records alone.
  claim if succeeds {
    every i, pens in result.days {
      if result.first + i <= today {
        every at, pen in pens { pen.fish.count == count_on(farm, at, result.first + i) }
      }
    }
  }

  var counted_plans = farm.plans.filter(plan => plan.day >= today)
  loop {
    invariant every plan in counted_plans { farm.plans.has(plan) and plan.day >= today }
    invariant if census.has_no_record_after(farm, today) and agrees(farm) {
      counted_plans == farm.plans.filter(plan => plan.day >= today)
    }

    return run(farm, from, to, counted_plans: counted_plans) catch conflict {
      at = counted_plans.find_last_where(
        plan => plan.pen == conflict.pen and plan.day < conflict.day
      ) else return run(farm, from, to)
      _ = counted_plans.remove(at)
      continue
    }
  }
}

// Runs from the first record, or from `from` if that's earlier, through the last record or `to`.
pub fn run(farm: Farm, from: Day, to: Day, counted_plans: [Plan] = []) -> Ledger {
  // Whether it's refused depends on the records alone, and not on the days that were asked for,
  // unless a record comes after a plan that's counted.
  claim if succeeds { agrees(farm) and result.counted_plans == counted_plans }
  claim if every plan in counted_plans { census.has_no_record_after(farm, plan.day) } {
    succeeds == agrees(farm)
  }

  claim if succeeds {
    result.first <= from and to < result.first + result.days.size
  }

  // No record is left out.
  claim if succeeds {
    every movement in farm.movements { spans(result, movement.day) }
  }

  claim if succeeds {
    every harvest in farm.harvests { spans(result, harvest.day) }
  }

  claim if succeeds {
    every plan in farm.plans { spans(result, plan.day) }
  }

  claim if succeeds {
    every pen in farm.pens {
      every day, _ in pen.entries { spans(result, day) }
    }
  }

  claim if succeeds {
    every silo in farm.silos {
      (every day, _ in silo.soundings { spans(result, day) })
        and every delivery in silo.deliveries { spans(result, delivery.day) }
    }
  }

  claim if succeeds {
    every i, pens in result.days {
      follows(
        farm,
        result.fasts,
        counted_plans,
        result.first + i,
        day_before(farm, result.days, i),
        pens,
      )
    }
  }

  claim if succeeds {
    every i, pens in result.days { match_census(farm, counted_plans, result.first + i, pens) }
  }

  // Every plan has its fast, which goes by the temperatures that the sheet shows.
  claim if succeeds {
    every i, pens in result.days { have_readings(farm, result.first + i, pens) }
  }

  claim if succeeds {
    result.fasts.size == farm.plans.size
      and every at, plan in farm.plans { fasting.is_fast_for(farm, plan, result.fasts[at]) }
  }

  fasts = farm.plans.map(plan => fasting.fast_for(farm, plan))
  recorded = farm.recorded_days()
  first = min(from, recorded.min() else from)
  last = max(to, recorded.max() else to)
  no_fish = farm.pens.map(_ => PenDay {})
  var days = List<List<PenDay>>(), misfits = List<Misfit>()

  // Outside these days there's no record to disagree, and before them there are no fish.
  prove every day: Day { first <= day <= last or census.has_no_record(farm, day) }
  prove every day: Day {
    if day < first or day > last { agrees_on(farm, day) }
  }

  prove every pen in 0..farm.pens.size { count_on(farm, pen, first - 1) == 0 }

  for day in first..last + 1 {
    // The ledger only gets this far if every earlier day agrees.
    invariant every earlier: Day { earlier >= day or agrees_on(farm, earlier) }
    invariant days.size == day - first
    invariant every i, pens in days {
      follows(farm, fasts, counted_plans, first + i, day_before(farm, days, i), pens)
    }

    invariant every i, pens in days { match_census(farm, counted_plans, first + i, pens) }
    invariant every i, pens in days { have_readings(farm, first + i, pens) }

    pens_before = if days.is_empty() { no_fish[..] } else { days[days.size - 1][..] }
    prove if days.size > 0 {
      match_census(farm, counted_plans, day - 1, days[days.size - 1])
    }

    prove if days.size > 0 { match_census(farm, counted_plans, day - 1, pens_before) }
    prove if days.size == 0 { match_census(farm, counted_plans, day - 1, pens_before) }
    prove if days.size == 0 {
      every pen in farm.pens { fasting.latest_reading(pen, day - 1) is none }
    }

    prove if days.size > 0 { have_readings(farm, day - 1, pens_before) }
    spec before = days
    days.push(next_day(farm, fasts, counted_plans, day, pens_before, edit misfits))
    prove every i in 0..days.size {
      identical(day_before(farm, days, i), day_before(farm, before, i))
    }
  }

  Ledger { first, days, fasts, counted_plans, misfits }
}

// Returns every pen on `day`, given each as it was on the day before.
fn next_day(
  farm: Farm,
  fasts: [Fast],
  counted_plans: [Plan],
  day: Day,
  pens_before: [PenDay],
  edit misfits: List<Misfit>,
) -> List<PenDay> {
  require pens_before.size == farm.pens.size
  proved require match_census(farm, counted_plans, day - 1, pens_before)
  proved require every at, pen in pens_before {
    pen.latest_reading == fasting.latest_reading(farm.pens[at], day - 1)
  }

  claim if succeeds { agrees_on(farm, day) }
  claim if census.has_no_record(farm, day) or every plan in counted_plans { plan.day >= day } {
    succeeds == agrees_on(farm, day)
  }

  claim if succeeds {
    follows(farm, fasts, counted_plans, day, pens_before, result)
  }

  claim if succeeds { match_census(farm, counted_plans, day, result) }
  claim if succeeds { have_readings(farm, day, result) }

  var stocks = pens_before.map(pen => pen.night)
  move_fish(edit stocks, farm.movements, day, edit misfits)

  var pens = List<PenDay>()
  for i, pen in farm.pens {
    invariant pens.size == i
    invariant every at, done in pens {
      census.is_possible(
        farm.pens[at].entry(day),
        stocks[at].count,
        census.fish_harvested(farm, at, day),
      ) and matches_census(farm, counted_plans, day, at, done)
    }

    invariant every at, done in pens {
      identical(done.morning, stocks[at])
        and is_tended(
          farm,
          day,
          farm.pens[at].entry(day),
          census.harvests_of(farm, at, day),
          fasts.any(fast => fast.covers(at, day)),
          pens_before[at].latest_reading,
          done,
        )
        and is_as_planned(counted_plans.filter(it => it.day == day and it.pen == at), done)
        and done.gone == pens_before[at].gone + fish_in(done.planned)
    }

    var tended = pen_day.tend(
      farm,
      day,
      pen.entry(day),
      farm.harvests.filter(it => it.day == day and it.pen == i),
      fasts.any(fast => fast.covers(i, day)),
      stocks[i],
      pens_before[i].latest_reading,
    ) catch Reason(reason) {
      fail Conflict { day, pen: i, reason }
    }

    due = counted_plans.filter(it => it.day == day and it.pen == i)
    tended.planned = pen_day.take_planned(edit tended.night, due)
    tended.gone = pens_before[i].gone + tended.evening.count - tended.night.count
    prove if every plan in counted_plans { plan.day > day } { tended.planned.is_empty() }
    prove stocks[i].count == pens_before[i].night.count + net_moved(farm.movements, day, i)
    prove matches_census(farm, counted_plans, day, i, tended)
    pens.push(tended)
  }

  pens
}

fn move_fish(
  edit stocks: List<Stock>,
  movements: [Movement],
  day: Day,
  edit misfits: List<Misfit>,
) {
  proved require every movement in movements { movement.is_among(stocks.size) }
  claim stocks.size == old stocks.size
  claim if succeeds { are_moved(old stocks, movements, day, stocks) }
  claim succeeds == every at in 0..movements.size { can_move(old stocks, movements, at, day) }

  for done, movement in movements {
    invariant are_moved(old stocks, movements[..done], day, stocks)
    invariant every at in 0..done { can_move(old stocks, movements, at, day) }

    if movement.day != day { continue }
    match movement.origin {
      :stocked(each) => stocks[movement.to].add(day, movement.count, each)
      :pen(from) => {
        has = stocks[from].count
        if has < movement.count {
          fail Conflict { day, pen: from, reason: :too_few(has, movement.count) }
        }

        average = transfer(edit stocks, from, movement).fish_grams()
        if movement.weighed is some(each) and each != average {
          misfits.push(Misfit { movement, from, average, is_whole_pen: has == movement.count })
        }
      }
    }
  }
}

// A weight that the pen can't give isn't used, since the total would change. Nor is it refused,
// since the pen's own weight is an estimate, which a correction or a plan's fast can lower.
fn transfer(edit stocks: List<Stock>, from: Size, movement: Movement) -> Stock {
  require from < stocks.size and movement.to < stocks.size and movement.count <= stocks[from].count
  claim stocks.sum(it => it.count) == (old stocks).sum(it => it.count)
  claim stocks.sum(it => it.grams) == (old stocks).sum(it => it.grams)

  moved = if movement.weighed is some(each) and stocks[from].can_spare(movement.count, each) {
    stocks[from].take_graded(movement.count, each)
  } else {
    stocks[from].take_out(movement.count)
  }

  stocks[movement.to].take_in(moved)
  moved
}
