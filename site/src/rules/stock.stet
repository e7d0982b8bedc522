// The fish in one pen. Other files can't write the count or the weight, so the functions here are
// the only ways in which either can change.
import ./units { Day, FishCount, FishGrams, Hundredths, is_nearest }

// What the fish have eaten and gained since they were stocked or last weighed, all in grams.
pub data Tally {
  since: Day? = none,
  fed: Int = 0,
  // This is the part of `fed` that nobody recorded, for which the table's ration was assumed.
  assumed: Int = 0,
  gained: Int = 0,
  died: Int = 0,
}

pub type Stock { pub readonly count: Int = 0, pub readonly grams: Int = 0, tally: Tally = Tally {} }
  // No fish ever weighs less than a gram.
  claim 0 <= @count <= @grams
  claim if @count == 0 { @grams == 0 }

// What a sample weighing showed about the time since the one before.
pub data Weighing {
  measured: FishGrams,
  estimated: Int,
  tally: Tally,
  // This is how many grams the whole pen was heavier than its estimate.
  correction: Int,
}

pub fn Stock.new() -> Stock { Stock {} }

// The average fish, to the nearest gram.
pub fn Stock.fish_grams(self) -> Int {
  claim result >= 0
  claim result == @average()

  if @count == 0 { 0 } else { (@grams + @count / 2) / @count }
}

// The same for claims, which need a sum that can't overflow.
pub spec fn Stock.average(self) -> Int {
  claim result >= 0
  claim if @count == 0 { result == 0 } else { is_nearest(result, @grams, @count) }

  if @count == 0 { 0 } else { (@grams + @count / 2) / @count }
}

pub fn Stock.add(edit self, day: Day, count: FishCount, each: FishGrams) {
  claim @count == old @count + count and @grams == old @grams + count * each

  @take_in(Stock { count, grams: count * each, tally: Tally { since: day } })
}

// What some of a pen's fish weigh, rounded down to a gram in all.
pub spec fn weight_of(fish: Int, pen_count: Int, pen_grams: Int) -> Int {
  if pen_count <= 0 { 0 } else { pen_grams * fish / pen_count }
}

// The fish that die are taken to be of average weight.
pub fn Stock.lose(edit self, count: Int) {
  require 0 <= count <= @count
  claim @count == old @count - count and @grams <= old @grams
  claim @grams == old @grams - weight_of(count, old @count, old @grams)

  if count == 0 { return }
  lost = share(@grams, count, @count)
  @tally.died += lost
  @grams -= lost
  @count -= count
  if @count == 0 { @tally = Tally {} }
}

// Takes out fish of average weight. They take their part of the tally with them, so that a later
// weighing in either pen compares the feed and the growth of the same fish.
pub fn Stock.take_out(edit self, count: Int) -> Stock {
  require 0 < count <= @count
  claim result.count == count and @count + result.count == old @count
  claim @grams + result.grams == old @grams

  // They weigh their share of the pen, rounded down to a gram in all.
  claim result.grams * old @count <= old @grams * count < (result.grams + 1) * old @count
  claim result.grams == weight_of(count, old @count, old @grams)

  @split_off(count, share(@grams, count, @count))
}

// Whether fish of this weight can leave. Some others have to stay and have the rest of the pen's
// weight, and that has to be a gram or more for each.
pub fn Stock.can_spare(self, count: FishCount, each: FishGrams) -> Bool {
  count < @count and @grams - count * each >= @count - count
}

// Takes out fish of their own weight. Their part of the tally still goes by their number.
pub fn Stock.take_graded(edit self, count: FishCount, each: FishGrams) -> Stock {
  require @can_spare(count, each)
  claim result.count == count and @count + result.count == old @count
  claim result.grams == count * each and @grams + result.grams == old @grams

  @split_off(count, count * each)
}

fn Stock.split_off(edit self, count: Int, grams: Int) -> Stock {
  require 0 < count <= @count and count <= grams and @count - count <= @grams - grams
  require count < @count or grams == @grams

  taken = Stock { count, grams, tally: @tally.part(count, @count) }
  @tally = @tally.part(@count - count, @count)
  @grams -= taken.grams
  @count -= count
  taken
}

pub fn Stock.take_in(edit self, other: Stock) {
  claim @count == old @count + other.count and @grams == old @grams + other.grams

  @tally = if @count == 0 { other.tally } else { @tally.plus(other.tally) }
  @count += other.count
  @grams += other.grams
}

pub fn Stock.feed(edit self, kg: Int, gain: Int, is_recorded: Bool) {
  require @count > 0 and gain >= 0
  claim @count == old @count and @grams == old @grams + gain

  @grams += gain
  @tally.gained += gain
  @tally.fed += kg * 1000
  if not is_recorded { @tally.assumed += kg * 1000 }
}

// Replaces the estimate with what the sample showed, and starts a new tally.
pub fn Stock.weigh(edit self, day: Day, measured: FishGrams) -> Weighing {
  claim @count == old @count and @grams == @count * measured
  claim result.measured == measured and result.correction == @grams - old @grams

  weighing = Weighing {
    measured,
    estimated: @fish_grams(),
    tally: @tally,
    correction: @count * measured - @grams,
  }

  @grams = @count * measured
  @tally = Tally { since: day }
  weighing
}

// The grams that the fish really put on, including those that have died since.
pub fn Weighing.growth(self) -> Int { @tally.gained + @correction }

pub fn Weighing.biological_fcr(self) -> Hundredths? { ratio(@tally.fed, @growth()) }

// This counts only the fish that are still alive, so it's the higher of the two.
pub fn Weighing.economic_fcr(self) -> Hundredths? { ratio(@tally.fed, @growth() - @tally.died) }

pub fn Weighing.expected_fcr(self) -> Hundredths? { ratio(@tally.fed, @tally.gained) }

fn ratio(fed: Int, gained: Int) -> Hundredths? {
  if fed <= 0 or gained <= 0 { return none }
  Hundredths.from_ratio(fed, gained, :half_up)
}

fn Tally.part(self, part: Int, whole: Int) -> Tally {
  require 0 <= part <= whole and whole > 0

  Tally {
    since: @since,
    fed: share(@fed, part, whole),
    assumed: share(@assumed, part, whole),
    gained: share(@gained, part, whole),
    died: share(@died, part, whole),
  }
}

fn Tally.plus(self, other: Tally) -> Tally {
  Tally {
    since: [@since, other.since].filter_map(day => day).min(),
    fed: @fed + other.fed,
    assumed: @assumed + other.assumed,
    gained: @gained + other.gained,
    died: @died + other.died,
  }
}

fn share(total: Int, part: Int, whole: Int) -> Int {
  require 0 <= part <= whole and whole > 0
  claim if total >= 0 { result * whole <= total * part < (result + 1) * whole }
  claim if total >= 0 { 0 <= result <= total }
  claim if part == whole { result == total }
  claim result == weight_of(part, whole, total)

  Int(i128(total) * part / whole)
}
