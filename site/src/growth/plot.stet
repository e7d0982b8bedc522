// Lays out the chart of weights, in the units of its viewBox.
import ../rules/feeding { FeedingTable }
import ../rules/ledger { Ledger }
import ../rules/units { Day, Pellet }

pub const left = 52.0
pub const right = 930.0
pub const top = 20.0
pub const bottom = 320.0

const days_behind = 365
const days_ahead = 120
const label_height = 15.0
const label_width = 60.0

// The days and weights that the chart spans. `step` is the grams between its grid lines.
pub data Scale { first: Day, last: Day, heaviest: Int, step: Int }

// The weights that get one size of pellet.
pub data Zone { pellet: Pellet, from_grams: Int, to_grams: Int }

pub fn scale(fish: Ledger, today: Day) -> Scale {
  stocked_at = fish.days.find_where(pens => pens.any(pen => pen.fish.count > 0)) else 0
  first: Day = (fish.first + stocked_at).clamp(today - days_behind, today)
  last: Day = today + days_ahead
  var heaviest = 1
  for day in first..=last {
    for pen in fish.on(day) { heaviest = max(heaviest, pen.fish.fish_grams()) }
  }

  step = [100, 250, 500, 1000, 2000].first_where(it => heaviest <= it * 7) else heaviest.ceil_div(7)
  Scale { first, last, heaviest: heaviest.ceil_div(step) * step, step }
}

pub fn Scale.x(self, day: Day) -> F64 {
  left + (right - left) * F64(day - @first) / F64(@last - @first)
}

pub fn Scale.y(self, grams: Int) -> F64 { bottom - (bottom - top) * F64(grams) / F64(@heaviest) }

// A pen's line, as an SVG path that's broken while the pen is empty.
pub fn Scale.path(self, fish: Ledger, pen: Size, from: Day, through: Day) -> Text {
  var path = "", is_drawing = false
  for day in from..=through {
    stock = fish.on(day)[pen].fish
    if stock.count > 0 {
      path.add(if is_drawing { "L" } else { "M" })
      path.add("{@x(day).to_fixed(1)} {@y(stock.fish_grams()).to_fixed(1)}")
    }

    is_drawing = stock.count > 0
  }

  path
}

// Returns each pen that has fish at the end, with a height for its name that's clear of the others.
pub fn Scale.labels(self, fish: Ledger) -> List<(Size, F64)> {
  var weights = List<(Size, Int)>()
  for index, pen in fish.on(@last) {
    if pen.fish.count > 0 { weights.push((index, pen.fish.fish_grams())) }
  }

  weights.sort_by(((_, grams)) => -grams)
  var placed = List<(Size, F64)>()
  for (pen, grams) in weights {
    below_previous = placed.last().map(((_, y)) => y + label_height) else top
    placed.push((pen, max(@y(grams), below_previous)))
  }

  placed
}

// Returns each pen that a plan empties, with a place for its name by the end of its line.
pub fn Scale.early_labels(self, fish: Ledger, today: Day) -> List<(Size, F64, F64)> {
  var placed = List<(Size, F64, F64)>()
  for day in today..@last {
    for index, pen in fish.on(day) {
      if pen.fish.count == 0 or pen.night.count > 0 { continue }
      var y = @y(pen.fish.fish_grams())
      near = placed.filter(((_, x, _)) => @x(day) - x < label_width)
      for (_, _, taken) in near.sorted_by(((_, _, height)) => height) {
        if (y - taken).abs() < label_height { y = taken + label_height }
      }

      placed.push((index, @x(day), y))
    }
  }

  placed
}

pub fn Scale.month_starts(self) -> List<Day> {
  List
    .filled_by(@last - @first + 1, i => Day(@first + i))
    .filter(day => units.date_of(day).day == 1)
}

pub fn Scale.zones(self, table: FeedingTable) -> List<Zone> {
  var zones = List<Zone>()
  for band in table.bands {
    if band.from_grams >= @heaviest or zones.last()?.pellet == band.pellet { continue }
    if edit zones.last() is some(previous) { previous.to_grams = band.from_grams }
    zones.push(Zone { pellet: band.pellet, from_grams: band.from_grams, to_grams: @heaviest })
  }

  zones
}
