fn pellet_for(grams: Int) -> Pellet { standard.bands[standard.row_for(grams)].pellet }

test "the pellet changes at a row's own weight, and not before" {
  expect pellet_for(0) == :mm3
  expect pellet_for(1499) == :mm6
  expect pellet_for(1500) == :mm9
  expect pellet_for(50_000) == :mm12
}

test "a rate is read between columns, and from the last column beyond them" {
  row = standard.bands[4]
  expect row.rate_at(8.0) == 0.88
  expect row.rate_at(8.5) == 0.93
  expect row.rate_at(17.0) == 1.22
  expect row.rate_at(-1.5) == 0.21
  expect row.rate_at(25.0) == 1.11
}

test "a ration is a percentage of the biomass, to the nearest kilogram" {
  expect ration(100_000_000, 0.88) == 880
  expect ration(149_000, 1.00) == 1
  expect ration(150_000, 1.00) == 2
}

expect growth(1150, 1.15) == 1_000_000

test "a table starts at 0 g and rises" {
  (first, second) = (standard.bands[0], standard.bands[1])
  expect covers_every_weight([first, second])
  expect not covers_every_weight([])
  expect not covers_every_weight([second])
  expect not covers_every_weight([first, second, second])
}
