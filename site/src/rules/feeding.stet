// The farm's feeding table, which says what fish of each weight eat and how well they grow on it.
import json { Json }
import ./units { Celsius, DailyKg, Hundredths, Pellet, is_nearest }

// A day's feed, as a percentage of the weight of the fish.
pub type Rate = Hundredths where 0 <= it <= 10, "must be 0 to 10 %"

// The feed conversion ratio: the kilograms of feed that make one kilogram of fish.
pub type Fcr = Hundredths where 0.5 <= it <= 5, "must be 0.5 to 5"

pub type BandGrams = Int where 0 <= it <= 20_000, "must be 0 to 20 000 g"

// The table has a column for every second degree, from 2 to 18 °C.
pub const column_count = 9
const coldest_tenths = 20
const tenths_per_column = 20

// A row of the table, which applies from its weight up to that of the next row.
pub data Band { from_grams: BandGrams, pellet: Pellet, fcr: Fcr, rates: List<Rate> }
  where rates.size == column_count

pub data FeedingTable { bands: List<Band> } where covers_every_weight(bands)

pub Band is Json
pub FeedingTable is Json

pub fn covers_every_weight(bands: [Band]) -> Bool {
  if bands.is_empty() or bands[0].from_grams != 0 { return false }
  for i in 1..bands.size {
    if bands[i - 1].from_grams >= bands[i].from_grams { return false }
  }

  true
}

// Whether fish of this weight have reached a row, and none of those after it.
pub spec fn FeedingTable.is_row_for(self, row: Int, fish_grams: Int) -> Bool {
  0 <= row < @bands.size
    and @bands[row].from_grams <= fish_grams
    and every later in row + 1..@bands.size { fish_grams < @bands[later].from_grams }
}

// Returns the position of the row for fish of this weight.
pub fn FeedingTable.row_for(self, fish_grams: Int) -> Size {
  require fish_grams >= 0
  claim result < @bands.size and @bands[result].from_grams <= fish_grams
  claim every later in result + 1..@bands.size { fish_grams < @bands[later].from_grams }

  @bands.find_last_where(band => band.from_grams <= fish_grams)
    else panic("the first row starts at 0 g")
}

// Reads between the two nearest columns. Water beyond the table gets the column at that end.
pub fn Band.rate_at(self, temperature: Celsius) -> Rate {
  claim if temperature <= 2 { result == @rates[0] }
  claim if temperature >= 18 { result == @rates[8] }
  claim every at in 0..8 {
    above = temperature.units - 20 * (at + 1)
    if 0 <= above <= 20 {
      is_nearest(result.units, @rates[at].units * (20 - above) + @rates[at + 1].units * above, 20)
    }
  }

  span = (column_count - 1) * tenths_per_column
  offset = (temperature.units - coldest_tenths).clamp(0, span)
  column = min(offset / tenths_per_column, column_count - 2)
  (colder, warmer) = (@rates[column].units, @rates[column + 1].units)
  step = offset - column * tenths_per_column
  Hundredths.units(units.interpolate(colder, warmer, step, tenths_per_column))
}

// Returns a day's feed for fish that weigh `grams` in all, to the nearest kilogram.
pub fn ration(grams: Int, rate: Rate) -> DailyKg {
  require grams >= 0
  claim if grams == 0 { result == 0 }
  claim is_ration(result, grams, rate)

  min((grams * rate.units + 5_000_000) / 10_000_000, units.max_daily_kg)
}

// A rate's units are hundredths of a percent. No ration is more than could be recorded.
pub spec fn is_ration(kg: Int, grams: Int, rate: Rate) -> Bool {
  per_kg = 100 * 100 * 1000
  is_nearest(kg, min(grams * rate.units, units.max_daily_kg * per_kg), per_kg)
}

// Returns the grams of fish that this much feed makes.
pub fn growth(feed: DailyKg, fcr: Fcr) -> Int {
  claim result >= 0 and (result == 0) == (feed == 0)
  claim is_growth(result, feed, fcr)

  feed * 100_000 / fcr.units
}

// Growth times the FCR is the feed, to within a gram of fish. An FCR's units are hundredths.
pub spec fn is_growth(grams: Int, feed_kg: Int, fcr: Fcr) -> Bool {
  grams * fcr.units <= feed_kg * 1000 * 100 < (grams + 1) * fcr.units
}

fn band(from_grams: BandGrams, pellet: Pellet, fcr: Fcr, take rates: List<Rate>) -> Band {
  require rates.size == column_count

  Band { from_grams, pellet, fcr, rates }
}

// Plausible figures for Atlantic salmon at sea, for a farm to replace with its supplier's.
pub const standard = FeedingTable {
  bands: [
    band(0, :mm3, 0.85, [0.35, 0.72, 1.10, 1.46, 1.80, 2.08, 2.25, 2.20, 1.85]),
    band(150, :mm3, 0.88, [0.30, 0.62, 0.95, 1.27, 1.56, 1.80, 1.95, 1.91, 1.60]),
    band(250, :mm4_5, 0.92, [0.26, 0.54, 0.83, 1.11, 1.36, 1.57, 1.70, 1.66, 1.39]),
    band(400, :mm4_5, 0.96, [0.23, 0.48, 0.73, 0.98, 1.20, 1.39, 1.50, 1.47, 1.23]),
    band(600, :mm6, 1.00, [0.21, 0.43, 0.66, 0.88, 1.08, 1.25, 1.35, 1.32, 1.11]),
    band(900, :mm6, 1.04, [0.19, 0.39, 0.60, 0.79, 0.98, 1.13, 1.22, 1.19, 1.00]),
    band(1200, :mm6, 1.08, [0.17, 0.36, 0.54, 0.72, 0.89, 1.03, 1.11, 1.09, 0.91]),
    band(1500, :mm9, 1.11, [0.16, 0.32, 0.49, 0.66, 0.81, 0.93, 1.01, 0.99, 0.83]),
    band(2000, :mm9, 1.15, [0.14, 0.29, 0.45, 0.60, 0.74, 0.85, 0.92, 0.90, 0.75]),
    band(2500, :mm9, 1.19, [0.13, 0.27, 0.41, 0.55, 0.67, 0.78, 0.84, 0.82, 0.69]),
    band(3000, :mm9, 1.23, [0.12, 0.25, 0.38, 0.50, 0.62, 0.71, 0.77, 0.75, 0.63]),
    band(3500, :mm12, 1.27, [0.11, 0.23, 0.35, 0.46, 0.57, 0.66, 0.71, 0.70, 0.58]),
    band(4500, :mm12, 1.33, [0.10, 0.20, 0.31, 0.41, 0.50, 0.58, 0.63, 0.62, 0.52]),
    band(5500, :mm12, 1.40, [0.09, 0.18, 0.27, 0.36, 0.45, 0.52, 0.56, 0.55, 0.46]),
  ],
}
