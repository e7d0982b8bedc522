fn day(text: Str) -> Day {
  units.day_of(time.Date.parse(text) else panic("a date")) else panic("a day")
}

test "the normal runs in a line from the middle of one month to the next" {
  expect west_coast.on(day("2027-04-15")) == 6.4
  expect west_coast.on(day("2027-04-30")) == 7.6
  expect west_coast.on(day("2027-05-10")) == 8.4
  expect west_coast.on(day("2027-01-01")) == 7.4
}

test "an unusual reading fades back to the normal" {
  warm = Reading { day: day("2027-04-15"), temperature: 8.4 }
  expect west_coast.estimate(day("2027-04-15"), warm) == 8.4
  expect west_coast.estimate(day("2027-05-15"), warm) == 9.8
  expect west_coast.estimate(day("2027-07-15"), warm) == 14.0
  expect west_coast.estimate(day("2027-05-15"), none) == 8.8
}

test "any reading gives an estimate for any day" (normals: Normals, reading: Reading, later: Day) {
  expect -2 <= normals.estimate(later, reading) <= 30
}
