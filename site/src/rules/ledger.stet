// Works out every pen's fish, weight and feed, one day after another, from the farm's records.
//
// Within a day, fish are first stocked and transferred, in the order that those were recorded. Then
// each pen has its own day, which is in pen_day.stet.
import ./census { agrees, agrees_on, count_on, net_moved }
import ./farm { Farm, Harvest, Movement, Plan }
import ./fasting { Fast }
import ./feeding
import ./pen_day { PenDay, Reason, fish_in, is_as_planned, is_tended }
import ./stock { Stock, weight_of }
import ./units { Day }

// A record that can't be true, given those before it.
pub data Conflict { day: Day, pen: Size, reason: Reason }

// A transfer whose pen couldn't give its weight, so that its fish moved at `average` grams instead.
pub data Misfit { movement: Movement, from: Size, average: Int, is_whole_pen: Bool }

// `days[i][pen]` is that pen on the day `first + i`. Only the `counted` plans take fish.
pub data Ledger {
  first: Day,
  days: List<List<PenDay>>,
  fasts: List<Fast>,
  counted: List<Plan>,
  misfits: List<Misfit>,
}

pub fn Ledger.on(self, day: Day) -> read List<PenDay> { @days[day - @first] }

pub fn Ledger.harvested(self, harvest: Harvest) -> Stock {
  @on(harvest.day)[harvest.pen].harvested.first_where(haul => haul.id == harvest.id)?.fish
    else panic("a ledger has all of its farm's harvests")
}

// Returns none if the plan isn't counted.
pub fn Ledger.planned(self, plan: Plan) -> Stock? {
  @on(plan.day)[plan.pen].planned.first_where(haul => haul.id == plan.id)?.fish
}

pub fn Ledger.fast_of(self, plan_id: Int) -> Fast? {
  @fasts.first_where(fast => fast.plan.id == plan_id)
}

pub fn Ledger.misfit_of(self, movement_id: Int) -> Misfit? {
  @misfits.first_where(misfit => misfit.movement.id == movement_id)
}

// Counts the plans whose day hasn't passed. A wrong clock can leave a record that's dated after one
// of them, and needs its fish. Then the plan gives way, so that the record is never refused.
pub fn run_with_plans(farm: Farm, from: Day, to: Day, today: Day) -> Ledger {
  claim succeeds == agrees(farm)
  claim if succeeds { result == run(farm, from, to, counted: result.counted) }
  claim if succeeds {
    every plan in result.counted { farm.plans.has(plan) and plan.day >= today }
  }

  claim if succeeds and census.has_no_record_after(farm, today) {
    result.counted == farm.plans.filter(plan => plan.day >= today)
  }

  // Up to and including today, a pen's fish follow from the records alone.
  claim if succeeds {
    every i, pens in result.days {
      if result.first + i <= today {
        every at, pen in pens { pen.fish.count == count_on(farm, at, result.first + i) }
      }
    }
  }

  var counted = farm.plans.filter(plan => plan.day >= today)
  loop {
    invariant every plan in counted { farm.plans.has(plan) and plan.day >= today }
    invariant if census.has_no_record_after(farm, today) and agrees(farm) {
      counted == farm.plans.filter(plan => plan.day >= today)
    }

    return run(farm, from, to, counted: counted) catch conflict {
      at = counted.find_last_where(plan => plan.pen == conflict.pen and plan.day < conflict.day)
        else return run(farm, from, to)
      _ = counted.remove(at)
      continue
    }
  }
}

// Runs from the first record, or from `from` if that's earlier, through the last record or `to`.
pub fn run(farm: Farm, from: Day, to: Day, counted: [Plan] = []) -> Ledger {
  // Whether it's refused depends on the records alone, and not on the days that were asked for,
  // unless a record comes after a plan that's counted.
  claim if succeeds { agrees(farm) and result.counted == counted }
  claim if every plan in counted { census.has_no_record_after(farm, plan.day) } {
    succeeds == agrees(farm)
  }

  claim if succeeds {
    result.first <= from and to < result.first + result.days.size
  }

  // No record is left out.
  claim if succeeds {
    every movement in farm.movements { spans(result, movement.day) }
  }

  claim if succeeds {
    every harvest in farm.harvests { spans(result, harvest.day) }
  }

  claim if succeeds {
    every plan in farm.plans { spans(result, plan.day) }
  }

  claim if succeeds {
    every pen in farm.pens {
      every day, _ in pen.entries { spans(result, day) }
    }
  }

  claim if succeeds {
    every silo in farm.silos {
      (every day, _ in silo.soundings { spans(result, day) })
        and every delivery in silo.deliveries { spans(result, delivery.day) }
    }
  }

  claim if succeeds {
    every i, pens in result.days {
      follows(farm, result.fasts, counted, result.first + i, day_before(farm, result.days, i), pens)
    }
  }

  claim if succeeds {
    every i, pens in result.days { are_counted(farm, counted, result.first + i, pens) }
  }

  // Every plan has its fast, which goes by the temperatures that the sheet shows.
  claim if succeeds {
    every i, pens in result.days { have_readings(farm, result.first + i, pens) }
  }

  claim if succeeds {
    result.fasts.size == farm.plans.size
      and every at, plan in farm.plans { fasting.is_fast_for(farm, plan, result.fasts[at]) }
  }

  fasts = farm.plans.map(plan => fasting.fast_for(farm, plan))
  recorded = farm.recorded_days()
  first = min(from, recorded.min() else from)
  last = max(to, recorded.max() else to)
  no_fish = farm.pens.map(_ => PenDay {})
  var days = List<List<PenDay>>(), misfits = List<Misfit>()

  // Outside these days there's no record to disagree, and before them there are no fish.
  prove every day: Day { first <= day <= last or census.has_no_record(farm, day) }
  prove every day: Day {
    if day < first or day > last { agrees_on(farm, day) }
  }

  prove every pen in 0..farm.pens.size { count_on(farm, pen, first - 1) == 0 }

  for day in first..last + 1 {
    // The ledger only gets this far if every earlier day agrees.
    invariant every earlier: Day { earlier >= day or agrees_on(farm, earlier) }
    invariant days.size == day - first
    invariant every i, pens in days {
      follows(farm, fasts, counted, first + i, day_before(farm, days, i), pens)
    }

    invariant every i, pens in days { are_counted(farm, counted, first + i, pens) }
    invariant every i, pens in days { have_readings(farm, first + i, pens) }

    yesterday = if days.is_empty() { no_fish[..] } else { days[days.size - 1][..] }
    prove if days.size > 0 { are_counted(farm, counted, day - 1, days[days.size - 1]) }
    prove if days.size > 0 { are_counted(farm, counted, day - 1, yesterday) }
    prove if days.size == 0 { are_counted(farm, counted, day - 1, yesterday) }
    prove if days.size == 0 {
      every pen in farm.pens { fasting.latest_reading(pen, day - 1) is none }
    }

    prove if days.size > 0 { have_readings(farm, day - 1, yesterday) }
    spec before = days
    days.push(next_day(farm, fasts, counted, day, yesterday, edit misfits))
    prove every i in 0..days.size {
      identical(day_before(farm, days, i), day_before(farm, before, i))
    }
  }

  Ledger { first, days, fasts, counted, misfits }
}

spec fn spans(ledger: Ledger, day: Int) -> Bool {
  ledger.first <= day < ledger.first + ledger.days.size
}

// Each pen has the fish that the records give it, less those that plans have taken. None are taken
// before the end of the first plan's day.
spec fn are_counted(farm: Farm, counted: [Plan], day: Int, pens: [PenDay]) -> Bool {
  pens.size == farm.pens.size and every at, pen in pens { is_counted(farm, counted, day, at, pen) }
}

spec fn is_counted(farm: Farm, counted: [Plan], day: Int, at: Int, pen: PenDay) -> Bool {
  pen.gone >= 0
    and pen.night.count + pen.gone == count_on(farm, at, day)
    and (if every plan in counted { plan.day > day } { pen.gone == 0 })
    and (if every plan in counted { plan.day >= day } { pen.fish.count == count_on(farm, at, day) })
}

spec fn have_readings(farm: Farm, day: Int, pens: [PenDay]) -> Bool {
  Day.of(day) is some(known) and pens.size == farm.pens.size and every at, pen in pens {
    pen.latest_reading == fasting.latest_reading(farm.pens[at], day)
      and pen.temperature == farm.normals.estimate(known, pen.latest_reading)
  }
}

// Every pen is empty before the ledger's first day.
spec fn day_before(farm: Farm, days: [List<PenDay>], index: Int) -> [PenDay] {
  if days.get(index - 1) is some(pens) { pens } else { farm.pens.map(_ => PenDay {}) }
}

// Whether a day's counts and weights follow from the evening before and the day's records.
pub spec fn follows(
  farm: Farm,
  fasts: [Fast],
  counted: [Plan],
  day: Int,
  yesterday: [PenDay],
  today: [PenDay],
) -> Bool {
  opaque

  claim if result { today.size == farm.pens.size }

  Day.of(day) is some(known)
    and yesterday.size == farm.pens.size
    and today.size == farm.pens.size
    and are_moved(
      yesterday.map(pen => pen.night),
      farm.movements,
      day,
      today.map(pen => pen.morning),
    )
    and every i, pen in farm.pens {
      is_tended(
        farm,
        known,
        pen.entry(known),
        census.harvests_of(farm, i, day),
        fasts.any(fast => fast.covers(i, known)),
        yesterday[i].latest_reading,
        today[i],
      )
        and is_as_planned(counted.filter(it => it.day == day and it.pen == i), today[i])
        and today[i].gone == yesterday[i].gone + fish_in(today[i].planned)
    }
}

// Each pen has last night's fish and those that came, less those that left. The farm's fish only
// get heavier here by what's stocked, so transfers neither add nor lose any weight.
spec fn are_moved(before: [Stock], movements: [Movement], day: Int, after: [Stock]) -> Bool {
  after.size == before.size
    and (every pen, stock in after {
      stock.count == count_after(before, movements, day, pen)
        and stock.grams == grams_after(before, movements, day, pen)
    })
    and after.sum(it => it.grams)
      == before.sum(it => it.grams) + movements.sum(it => grams_stocked(it, day))
}

spec fn count_after(before: [Stock], movements: [Movement], day: Int, pen: Int) -> Int {
  (before.get(pen)?.count else 0) + net_moved(movements, day, pen)
}

// Each transfer finds its pen as the earlier movements have left it.
spec fn grams_after(before: [Stock], movements: [Movement], day: Int, pen: Int) -> Int {
  last = movements.last() else return before.get(pen)?.grams else 0
  earlier = movements[..movements.size - 1]
  had = grams_after(before, earlier, day, pen)
  if last.day != day { return had }
  carried = match last.origin {
    :stocked(each) => last.count * each
    :pen(from) => grams_transferred(
      last,
      count_after(before, earlier, day, from),
      grams_after(before, earlier, day, from),
    )
  }

  arrived = if last.to == pen { carried } else { 0 }
  left = if last.origin is :pen(from) and from == pen { carried } else { 0 }
  had + arrived - left
}

// The fish have the weight that was given, if there are others to have the rest, at a gram or more
// each. Otherwise they weigh their share of the pen.
spec fn grams_transferred(movement: Movement, pen_count: Int, pen_grams: Int) -> Int {
  staying = pen_count - movement.count
  if movement.weighed is some(each) and 0 < staying <= pen_grams - movement.count * each {
    return movement.count * each
  }

  weight_of(movement.count, pen_count, pen_grams)
}

spec fn grams_stocked(movement: Movement, day: Int) -> Int {
  if movement.day == day and movement.origin is :stocked(each) { movement.count * each } else { 0 }
}

// No feed is projected for a day in a plan's fast, or for a pen whose fish have all left. Any other
// ration is for just the fish that are there.
pub proof fn only_fish_that_eat_get_rations(
  farm: Farm,
  fasts: [Fast],
  counted: [Plan],
  day: Day,
  yesterday: [PenDay],
  today: [PenDay],
  at: Size,
) {
  require follows(farm, fasts, counted, day, yesterday, today) and at < farm.pens.size

  spec pen = today[at]
  claim if pen.fish.count == 0 { pen.meal.kg == 0 }
  claim if farm.pens[at].entry(day).meal is none and pen.meal.kg > 0 {
    feeding.is_ration(pen.meal.kg, pen.fish.grams, pen.rate) and every fast in fasts {
      fast.plan.pen != at or day < fast.first or day > fast.plan.day
    }
  }

  claim pen.fish.count + fish_in(pen.harvested)
    <= yesterday[at].night.count + net_moved(farm.movements, day, at)
}

fn next_day(
  farm: Farm,
  fasts: [Fast],
  counted: [Plan],
  day: Day,
  yesterday: [PenDay],
  edit misfits: List<Misfit>,
) -> List<PenDay> {
  require yesterday.size == farm.pens.size
  proved require are_counted(farm, counted, day - 1, yesterday)
  proved require every at, pen in yesterday {
    pen.latest_reading == fasting.latest_reading(farm.pens[at], day - 1)
  }

  claim if succeeds { agrees_on(farm, day) }
  claim if census.has_no_record(farm, day) or every plan in counted { plan.day >= day } {
    succeeds == agrees_on(farm, day)
  }

  claim if succeeds { follows(farm, fasts, counted, day, yesterday, result) }
  claim if succeeds { are_counted(farm, counted, day, result) }
  claim if succeeds { have_readings(farm, day, result) }

  var stocks = yesterday.map(pen => pen.night)
  move_fish(edit stocks, farm.movements, day, edit misfits)

  var today = List<PenDay>()
  for i, pen in farm.pens {
    invariant today.size == i
    invariant every at, done in today {
      census.is_possible(
        farm.pens[at].entry(day),
        stocks[at].count,
        census.fish_harvested(farm, at, day),
      ) and is_counted(farm, counted, day, at, done)
    }

    invariant every at, done in today {
      identical(done.morning, stocks[at])
        and is_tended(
          farm,
          day,
          farm.pens[at].entry(day),
          census.harvests_of(farm, at, day),
          fasts.any(fast => fast.covers(at, day)),
          yesterday[at].latest_reading,
          done,
        )
        and is_as_planned(counted.filter(it => it.day == day and it.pen == at), done)
        and done.gone == yesterday[at].gone + fish_in(done.planned)
    }

    var tended = pen_day.tend(
      farm,
      day,
      pen.entry(day),
      farm.harvests.filter(it => it.day == day and it.pen == i),
      fasts.any(fast => fast.covers(i, day)),
      stocks[i],
      yesterday[i].latest_reading,
    ) catch Reason(reason) {
      fail Conflict { day, pen: i, reason }
    }

    due = counted.filter(it => it.day == day and it.pen == i)
    tended.planned = pen_day.take_planned(edit tended.night, due)
    tended.gone = yesterday[i].gone + tended.evening.count - tended.night.count
    prove if every plan in counted { plan.day > day } { tended.planned.is_empty() }
    prove stocks[i].count == yesterday[i].night.count + net_moved(farm.movements, day, i)
    prove is_counted(farm, counted, day, i, tended)
    today.push(tended)
  }

  today
}

fn move_fish(
  edit stocks: List<Stock>,
  movements: [Movement],
  day: Day,
  edit misfits: List<Misfit>,
) {
  proved require every movement in movements { movement.is_among(stocks.size) }
  claim stocks.size == old stocks.size
  claim if succeeds { are_moved(old stocks, movements, day, stocks) }
  claim succeeds == every at in 0..movements.size { can_move(old stocks, movements, at, day) }

  for done, movement in movements {
    invariant are_moved(old stocks, movements[..done], day, stocks)
    invariant every at in 0..done { can_move(old stocks, movements, at, day) }

    if movement.day != day { continue }
    match movement.origin {
      :stocked(each) => stocks[movement.to].add(day, movement.count, each)
      :pen(from) => {
        has = stocks[from].count
        if has < movement.count {
          fail Conflict { day, pen: from, reason: :too_few(has, movement.count) }
        }

        average = transfer(edit stocks, from, movement).fish_grams()
        if movement.weighed is some(each) and each != average {
          misfits.push(Misfit { movement, from, average, is_whole_pen: has == movement.count })
        }
      }
    }
  }
}

spec fn can_move(before: [Stock], movements: [Movement], at: Int, day: Day) -> Bool {
  if movements.get(at) is some(movement) and movement.day == day and movement.origin is :pen(from) {
    movement.count <= count_after(before, movements[..at], day, from)
  }
}

// A weight that the pen can't give isn't used, since the total would change. Nor is it refused,
// since the pen's own weight is an estimate, which a correction or a plan's fast can lower.
fn transfer(edit stocks: List<Stock>, from: Size, movement: Movement) -> Stock {
  require from < stocks.size and movement.to < stocks.size and movement.count <= stocks[from].count
  claim stocks.sum(it => it.count) == (old stocks).sum(it => it.count)
  claim stocks.sum(it => it.grams) == (old stocks).sum(it => it.grams)

  moved = if movement.weighed is some(each) and stocks[from].can_spare(movement.count, each) {
    stocks[from].take_graded(movement.count, each)
  } else {
    stocks[from].take_out(movement.count)
  }

  stocks[movement.to].take_in(moved)
  moved
}
