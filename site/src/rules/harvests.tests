import ./farm { Entry }
import ./files
import ./fixtures { fed, small_farm }
import ./layout
import ./ledger { Conflict }
import ./refusal { Refusal }

const today: Day = 20_878

fn from_south(count: units.FishCount) -> Harvest {
  Harvest { id: new_id, day: today, pen: 1, count }
}

fn harvested(counts: [units.FishCount]) -> Farm {
  var farm = small_farm(today)
  for count in counts { put(edit farm, from_south(count), today) }
  farm
}

test "fish are harvested after the day's losses, and before its sample and feeding" {
  var farm = harvested([20_000])
  farm.pens[1].set_entry(today, Entry { losses: 10_000, sample: 2500 })
  fish = ledger.run(farm, today, today)
  expect fish.harvested(farm.harvests[0]).grams == 20_000 * 2000
  expect (fish.on(today)[1].fish.count, fish.on(today)[1].meal.kg) == (20_000, 500)

  farm.harvests[0].count = 40_001
  expect ledger.run(farm, today, today) fails Conflict { reason: :too_few(40_000, 40_001), .. }
  farm.harvests[0].count = 40_000
  expect ledger.run(farm, today, today) fails Conflict { reason: :nothing_to_weigh, .. }
  farm.pens[1].set_entry(today, Entry { ..fed(1, :mm9), losses: 10_000 })
  expect ledger.run(farm, today, today) fails Conflict { reason: :nothing_to_feed, .. }
}

test "a day's harvests go in the order entered, and a corrected one keeps its place" {
  var farm = harvested([100, 30_000])
  put(edit farm, Harvest { ..farm.harvests[0], count: 25_000 }, today)
  expect ledger.run(farm, today, today) fails Conflict { reason: :too_few(25_000, 30_000), .. }
}

test "a harvest is of a day that has come, in the last three years" {
  var farm = small_farm(today)
  day: Day = today + each(1, -1096)
  expect put(edit farm, Harvest { ..from_south(5), day }, today) fails Refusal { .. }
}

test "a harvest stays with its pen when another is removed, and goes when all is cleared" {
  var farm = harvested([5])
  _ = farm.movements.remove(0)
  layout.remove_pen(edit farm, 0)
  expect farm.pens[farm.harvests[0].pen].name == "South"
  layout.clear_records(edit farm)
  expect farm.harvests.is_empty()
}

test "a backup keeps its harvests, and is refused if one is damaged" {
  farm = harvested([5, 6])
  expect files.read_backup(files.backup(farm)) == farm
  (was, now) = each(
    (`"pen":1,"count":6`, `"pen":3,"count":6`),
    (`"count":6`, `"count":49996`),
    (`"id":2,"day":20878,"pen"`, `"id":1,"day":20878,"pen"`),
  )
  expect files.read_backup(files.backup(farm).replace(was, now)) is none
}

test "a harvest that a backup gives an unusable number gets another" {
  var farm = harvested([5, 6])
  farm.harvests[1].id = each(0, Int.max_value())
  expect files.read_backup(files.backup(farm)) == harvested([5, 6])
}
