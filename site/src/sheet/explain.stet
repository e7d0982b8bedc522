// Says in a sentence where a cell's figure comes from.
import ../describe
import ../rules/farm { Entry, Farm }
import ../rules/ledger { Ledger }
import ../rules/pen_day { PenDay }
import ../rules/stock { Weighing }
import ../rules/units { Day }
import ../rules/words { number }
import ./figures { Line }

pub fn cell(farm: Farm, line: Line, day: Day, fish: Ledger, today: Day) -> Text {
  pen = fish.on(day)[line.pen]
  entry = farm.pens[line.pen].entry(day)
  if line.measure == :losses { return count(farm, fish, line.pen, day) }
  if pen.fish.count == 0 { return "There are no fish in this pen." }

  match line.measure {
    :temperature => temperature(entry, pen)
    :weight => weight(pen, day <= today)
    _ if pen.basis == :planned_fast => planned_fast(farm, fish, line.pen, day)
    else => feed(pen, day < today)
  }
}

fn feed(pen: PenDay, has_passed: Bool) -> Text {
  sum = "{number(pen.fish.count)} fish × {number(pen.fish.fish_grams())} g × {pen.rate} %"
  ration = "{number(pen.ration.kg)} kg of {pen.ration.pellet.label()}"
  match pen.basis {
    :recorded => "Fed {number(pen.meal.kg)} kg. At {pen.temperature} °C the table gives {ration}."
    :fasting => "A fasting day, with no feed and no growth."
    _ if has_passed => "No feed is recorded, so the table's {ration} is assumed."
    else => "{sum} at {pen.temperature} °C = {ration}"
  }
}

fn planned_fast(farm: Farm, fish: Ledger, pen: Size, day: Day) -> Text {
  names = fish.fasts
    .filter(fast => fast.covers(pen, day))
    .map(fast => "the plan to {describe.aim_of(farm, fast.plan)} on {words.day(fast.plan.day)}")
  "Fasting for {names.join(", and for ")}. Press F to mark the day as your own."
}

fn count(farm: Farm, fish: Ledger, index: Size, day: Day) -> Text {
  var sentences = farm.movements
    .filter(movement => movement.day == day and movement.touches(index))
    .map(movement => "{describe.movement_in_full(farm, fish, movement)}.")
  for harvest in farm.harvests {
    if harvest.day == day and harvest.pen == index {
      sentences.push("{describe.harvest(farm, harvest)}.")
    }
  }

  sentences.push("{number(fish.on(day)[index].fish.count)} fish are left in the pen.")
  sentences.join(" ")
}

fn temperature(entry: Entry, pen: PenDay) -> Text {
  if entry.temperature is not none { return "Measured at {pen.temperature} °C." }
  reading =
    pen.latest_reading else return "This is the season's normal, until the pen has a reading."
  "Estimated from {reading.temperature} °C on {words.date(reading.day)}, and the season's normal."
}

fn weight(pen: PenDay, has_come: Bool) -> Text {
  if pen.weighing is some(found) { return weighing(found) }
  estimate = "Estimated from the feed, for {words.tonnes(pen.fish.grams / 1000)} of fish in all."
  if has_come { "{estimate} Type a sample's average to reset it." } else { estimate }
}

pub fn weighing(found: Weighing) -> Text {
  comparison =
    "Weighed at {number(found.measured)} g, against an estimate of {number(found.estimated)} g."
  if found.tally.fed == 0 { return comparison }
  fcr = found.biological_fcr() else return "{comparison} The feed made no growth."
  "{comparison} Each kilogram of growth took {fcr} kg of feed."
}
