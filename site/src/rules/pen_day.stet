// One pen's day, once fish have been stocked and transferred. The losses are taken out, then the
// harvests, then a sample is weighed, and the fish are fed. Last of all, the plans take theirs.
import ./census
import ./farm { Entry, Farm, Harvest, Meal, Plan }
import ./feeding { FeedingTable, Rate }
import ./sea { Reading }
import ./stock { Stock, Weighing, weight_of }
import ./units { Celsius, Day }

part specs/pen_day

// Where a day's feed figure comes from. The operator marks a `fasting` day, and a plan projects a
// `planned_fast`.
pub type Basis = recorded | projected | fasting | planned_fast | empty

// The fish that left a pen in the harvest, or the plan, with this id.
pub data Haul { id: Int, fish: Stock }

pub data PenDay {
  // These are the fish after the stockings and transfers, which only claims need.
  morning: ProofOnly<Stock> = proof_only(Stock()),
  harvested: List<Haul> = [],
  // These are the fish as they were at feeding time.
  fish: Stock = Stock(),
  evening: Stock = Stock(),
  planned: List<Haul> = [],
  // These are the fish that the day's plans leave.
  night: Stock = Stock(),
  // This is how many fish plans have taken from the pen so far, which only claims need.
  gone: Int = 0,
  weighing: Weighing? = none,
  latest_reading: Reading? = none,
  temperature: Celsius = 0.0,
  rate: Rate = 0.0,
  // This is what the feeding table gives, whatever was really fed.
  ration: Meal = Meal { kg: 0, pellet: :mm3 },
  meal: Meal = Meal { kg: 0, pellet: :mm3 },
  basis: Basis = :empty,
}

// Why a pen's records for a day can't be true.
pub type Reason = too_few(has: Int, needs: Int) | nothing_to_feed | nothing_to_weigh

// Works out all of the day but its plans. `stock` has the morning's fish, and `earlier` is the
// pen's latest temperature reading before this day.
pub fn tend(
  farm: Farm,
  day: Day,
  entry: Entry,
  harvests: [Harvest],
  is_in_fast: Bool,
  take stock: Stock,
  earlier: Reading?,
) -> PenDay {
  claim if succeeds {
    identical(result.morning, old stock) and identical(result.night, result.evening)
  }

  claim if succeeds { result.fish.count == result.evening.count }

  claim if succeeds {
    result.evening.count == old stock.count - (entry.losses else 0) - harvests.sum(it => it.count)
  }

  claim if succeeds {
    is_tended(farm, day, entry, harvests, is_in_fast, earlier, result)
  }

  // Only a record that can't be true is refused.
  claim succeeds == census.is_possible(entry, old stock.count, harvests.sum(it => it.count))

  spec morning = stock
  losses = entry.losses else 0
  if losses > stock.count { fail Reason.too_few(stock.count, losses) }
  stock.lose(losses)
  harvested = take_harvests(edit stock, harvests)

  if stock.count == 0 and entry.sample is not none { fail Reason.nothing_to_weigh }
  if stock.count == 0 and (entry.meal?.kg else 0) > 0 { fail Reason.nothing_to_feed }
  weighing = entry.sample.map(measured => stock.weigh(day, measured))

  latest_reading = entry.temperature.map(temperature => Reading { day, temperature }) else earlier
  temperature = farm.normals.estimate(day, latest_reading)
  band = farm.table.bands[farm.table.row_for(stock.fish_grams())]
  rate = band.rate_at(temperature)
  ration = Meal { kg: feeding.ration(stock.grams, rate), pellet: band.pellet }
  basis = basis_of(entry, is_in_fast, stock)
  meal = entry.feed_given() else if basis == :projected { ration } else { Meal { ..ration, kg: 0 } }

  var evening = stock
  if meal.kg > 0 {
    evening.feed(meal.kg, feeding.growth(meal.kg, band.fcr), basis == :recorded)
  }

  PenDay {
    morning: proof_only(morning),
    harvested,
    fish: stock,
    evening,
    night: evening,
    weighing,
    latest_reading,
    temperature,
    rate,
    ration,
    meal,
    basis,
  }
}

fn take_harvests(edit stock: Stock, harvests: [Harvest]) -> List<Haul> {
  claim succeeds == (harvests.sum(it => it.count) <= old stock.count)
  claim if succeeds {
    are_harvested(harvests, old stock.count, old stock.grams, result)
  }

  claim if succeeds { fish_in(result) == harvests.sum(it => it.count) }

  // No fish and no gram goes missing.
  claim if succeeds {
    stock.count + fish_in(result) == old stock.count
      and stock.grams + grams_in(result) == old stock.grams
  }

  var hauls = List<Haul>()
  for harvest in harvests {
    if harvest.count > stock.count { fail Reason.too_few(stock.count, harvest.count) }
    hauls.push(Haul { id: harvest.id, fish: stock.take_out(harvest.count) })
  }

  hauls
}

pub fn take_planned(edit stock: Stock, plans: [Plan]) -> List<Haul> {
  claim are_planned(plans, old stock.count, old stock.grams, result)
  claim stock.count + fish_in(result) == old stock.count
  claim stock.grams + grams_in(result) == old stock.grams

  var hauls = List<Haul>()
  for plan in plans {
    count = plan.takes_of(stock.count)
    hauls.push(Haul { id: plan.id, fish: if count > 0 { stock.take_out(count) } else { Stock() } })
  }

  hauls
}

fn basis_of(entry: Entry, is_in_fast: Bool, stock: Stock) -> Basis {
  if entry.meal is not none { return :recorded }
  if stock.count == 0 { return :empty }
  if entry.is_fasting { return :fasting }
  if is_in_fast { :planned_fast } else { :projected }
}
