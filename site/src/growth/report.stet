// The rows of the tables of pens, of weighings and of harvests.
import fields
import time
import ../rules/farm { Farm, Harvest, Plan }
import ../rules/ledger { Ledger }
import ../rules/stock { Stock }
import ../rules/units { Day, Hundredths, Pellet }
import ../rules/words

pub data PenRow {
  number: Int,
  name: Text,
  fish: Int,
  grams: Int?,
  biomass_kg: Int,
  lost_lately: Int,
  pellet: Pellet?,
  next_size: Text,
}

pub data WeighingRow {
  number: Int,
  date: time.Date,
  pen: Text,
  days: Int,
  measured: Int,
  estimated: Int,
  fed_kg: Int,
  assumed_kg: Int,
  growth_kg: Int,
  expected: Hundredths?,
  biological: Hundredths?,
  economic: Hundredths?,
}

pub table Status | label: Str {
  done           | "Done"
  planned        | "Planned"
  not_counted    | "Not counted"
}

// `grams` is what the fish weigh in all, by the slaughterhouse's weight if there is one.
pub data HarvestRow {
  number: Int,
  date: time.Date,
  pen: Text,
  status: Status,
  fish: Int,
  estimated: Int?,
  weighed: Int? = none,
  grams: Int,
  biological: Hundredths? = none,
  economic: Hundredths? = none,
}

pub PenRow is fields.Fields
pub WeighingRow is fields.Fields
pub HarvestRow is fields.Fields

pub fn pens(farm: Farm, fish: Ledger, today: Day) -> List<PenRow> {
  var rows = List<PenRow>()
  for number, pen in farm.pens {
    now = fish.on(today)[number]
    has_fish = now.fish.count > 0
    rows.push(PenRow {
      number,
      name: pen.name,
      fish: now.fish.count,
      grams: if has_fish { now.fish.fish_grams() } else { none },
      biomass_kg: now.fish.grams / 1000,
      lost_lately: List.filled_by(7, ago => Int(pen.entry(today - ago).losses else 0)).sum(),
      pellet: if has_fish { now.meal.pellet } else { none },
      next_size: if has_fish { next_size(fish, number, today) } else { "" },
    })
  }

  rows
}

fn next_size(fish: Ledger, pen: Size, today: Day) -> Text {
  current = fish.on(today)[pen].meal.pellet
  for day in today + 1..=today + units.days_ahead {
    if fish.on(day)[pen].fish.count == 0 { return "None before harvest" }
    pellet = fish.on(day)[pen].meal.pellet
    if pellet != current { return "{pellet.label()} from {words.day(day)}" }
  }

  "None in {units.days_ahead} days"
}

pub fn weighings(farm: Farm, fish: Ledger) -> List<WeighingRow> {
  var rows = List<WeighingRow>()
  for index, states in fish.days {
    day: Day = fish.first + index
    for number, state in states {
      found = state.weighing else continue
      rows.push(WeighingRow {
        number,
        date: units.date_of(day),
        pen: farm.pens[number].name,
        days: day - (found.tally.since else day),
        measured: found.measured,
        estimated: found.estimated,
        fed_kg: found.tally.fed / 1000,
        assumed_kg: found.tally.assumed / 1000,
        growth_kg: found.growth() / 1000,
        expected: found.expected_fcr(),
        biological: found.biological_fcr(),
        economic: found.economic_fcr(),
      })
    }
  }

  rows
}

pub fn harvests(farm: Farm, fish: Ledger) -> List<HarvestRow> {
  farm.harvests.map(harvest => done_row(farm, fish, harvest))
    + farm.plans.map(plan => planned_row(farm, fish, plan))
}

fn done_row(farm: Farm, fish: Ledger, harvest: Harvest) -> HarvestRow {
  var taken = fish.harvested(harvest)
  estimated = taken.fish_grams()
  found = harvest.weighed.map(grams => taken.weigh(harvest.day, grams))
  HarvestRow {
    number: harvest.id,
    date: units.date_of(harvest.day),
    pen: farm.pens[harvest.pen].name,
    status: :done,
    fish: taken.count,
    estimated,
    weighed: harvest.weighed.map(grams => Int(grams)),
    grams: taken.grams,
    biological: found?.biological_fcr(),
    economic: found?.economic_fcr(),
  }
}

fn planned_row(farm: Farm, fish: Ledger, plan: Plan) -> HarvestRow {
  counted = fish.planned(plan)
  taken = counted else Stock()
  HarvestRow {
    number: plan.id,
    date: units.date_of(plan.day),
    pen: farm.pens[plan.pen].name,
    status: if counted is none { :not_counted } else { :planned },
    fish: taken.count,
    estimated: if taken.count > 0 { taken.fish_grams() } else { none },
    grams: taken.grams,
  }
}
