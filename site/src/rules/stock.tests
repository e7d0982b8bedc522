const day: Day = 20_000

fn stocked(count: FishCount, each: FishGrams) -> Stock {
  var stock = Stock()
  stock.add(day, count, each)
  stock
}

test "fish that are mixed have the average weight of them all" {
  var stock = stocked(3000, 100)
  stock.add(day + 5, 1000, 200)
  expect (stock.count, stock.fish_grams()) == (4000, 125)
  expect stock.weigh(day + 6, 130).tally.since == day
}

test "a weight that doesn't divide evenly loses no gram in a transfer" {
  var stock = stocked(3, 100)
  stock.feed(0, 1, true)
  taken = stock.take_out(2)
  expect (taken.grams, stock.grams) == (200, 101)
}

test "a weighing gives the feed conversion with and without the fish that died" {
  var stock = stocked(1000, 1000)
  stock.feed(200, 200_000, true)
  stock.lose(100)
  stock.feed(90, 90_000, false)

  // 900 fish of 1,250 g are 125 kg more than was stocked, and another 120 kg died.
  weighing = stock.weigh(day + 30, 1250)
  expect (weighing.estimated, weighing.growth()) == (1300, 245_000)
  expect weighing.tally.assumed == 90_000
  expect weighing.expected_fcr() == 1.00
  expect weighing.biological_fcr() == 1.18
  expect weighing.economic_fcr() == 2.32
  expect stock.fish_grams() == 1250
}

test "a weighing starts the next period afresh" {
  var stock = stocked(1000, 1000)
  stock.feed(500, 500_000, true)
  _ = stock.weigh(day + 30, 1400)
  stock.feed(110, 110_000, true)
  weighing = stock.weigh(day + 40, 1500)
  expect weighing.tally.since == day + 30
  expect weighing.biological_fcr() == 1.10
}

test "splitting a pen leaves both parts with the conversion that the whole would have had" {
  var stock = stocked(1000, 1000)
  stock.feed(240, 240_000, true)
  var other = Stock()
  other.take_in(stock.take_out(250))
  expect stock.weigh(day + 9, 1200).biological_fcr() == 1.20
  expect other.weigh(day + 9, 1200).biological_fcr() == 1.20
}

test "fish that weren't fed, or didn't grow, have no conversion" {
  var stock = stocked(1000, 1000)
  expect stock.weigh(day, 1100).biological_fcr() is none
  stock.feed(100, 100_000, true)
  expect stock.weigh(day + 1, 1050).biological_fcr() is none
}

test "graded fish take their share of the feed, growth and deaths by number, and none by weight" {
  var stock = stocked(1100, 1000)
  stock.lose(100)
  stock.feed(240, 200_000, false)
  taken = stock.take_graded(250, 1800)
  expect (taken.fish_grams(), stock.fish_grams()) == (1800, 1000)
  expect taken.tally
    == Tally { since: day, fed: 60_000, assumed: 60_000, gained: 50_000, died: 25_000 }
  expect stock.tally
    == Tally { since: day, fed: 180_000, assumed: 180_000, gained: 150_000, died: 75_000 }
}
