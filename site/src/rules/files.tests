import ./example
import ./farm { Entry, Harvest, Movement }
import ./fixtures { fed, graded, small_farm }
import ./movements
import ./silo { Delivery }

const today: Day = 20_878

test "a backup reads back as the same farm" {
  farm = example.farm_on(today)
  expect read_backup(backup(farm)) == farm
}

// The page would open on the example if it saved something that it couldn't read.
test "any name, figure or silo is written so that it reads back the same" (
  name: units.Name,
  pen: farm.Pen,
  silos: List<silo.Silo>,
) {
  var made = Farm { ..small_farm(today), name, silos }
  made.pens.push(pen)
  expect json.try_decode<Farm>(backup(made)) == made
}

test "a backup that's been damaged is refused" {
  text = backup(small_farm(today))
  (was, now) = each(
    (`"to":1`, `"to":7`),
    (`"id":2`, `"id":1`),
    (`"count":50000`, `"count":0.5`),
    (`{"stocked":2000}`, `{"pen":2}`),
    (`"count":50000`, `"count":50000,"weighed":2300`),
    (`"from_grams":0`, `"from_grams":5`),
  )
  expect text.contains(was) and read_backup(text.replace(was, now)) is none
}

test "records that a backup numbers 0 can be corrected without being doubled" {
  var made = small_farm(today)
  made.movements[0].id = 0
  made.silos[0].deliveries.push(Delivery { id: 0, day: today, pellet: :mm6, kg: 500 })
  var farm = read_backup(backup(made)) else panic("its records agree")
  movements.put(edit farm, Movement { ..farm.movements[0], count: 7 }, today)
  delivery = Delivery { ..farm.silos[0].deliveries[0], kg: 600 }
  deliveries.put(edit farm.silos, deliveries.Placed { silo: 0, delivery }, today)
  expect farm.movements.map(it => Int(it.count)) == [7, 50_000]
  expect farm.silos[0].deliveries.map(it => Int(it.kg)) == [600]
}

test "the spreadsheet never gives an estimate as a record" {
  var farm = small_farm(today - 1)
  farm.pens[0].set_entry(today - 1, Entry { ..fed(900, :mm6), losses: 0, temperature: 9.0 })
  farm.pens[1].set_entry(today, Entry { sample: 2100, is_fasting: true })
  text = daily_csv(farm, ledger.run(farm, today - 5, today + 5), today)
  expect text.replace("\"", "").lines()[1..].map(line => Text(line.trim())) == [
    "2027-02-28,North,100000,1000,,900,900,6,,0,9.0,",
    "2027-02-28,South,50000,2000,,,1000,9,,,,",
    "2027-03-01,North,100000,1009,,,908,6,,,,",
    "2027-03-01,South,50000,2016,2100,,1050,9,yes,,,",
  ]
}

test "a backup whose record has the largest number there is can be added to" {
  var made = small_farm(today)
  made.movements[0].id = Int.max_value()
  var farm = read_backup(backup(made)) else panic("its records agree")
  movements.put(edit farm, Movement { ..farm.movements[0], id: ids.new_id }, today)
  expect farm.movements.size == 3
}

fn without_numbers(farm: Farm) -> Farm {
  var plain = copy farm
  for edit movement in plain.movements { movement.id = 0 }
  for edit silo in plain.silos {
    for edit delivery in silo.deliveries { delivery.id = 0 }
  }

  plain
}

test "however a backup numbers its records, each is kept, and can be corrected or added to" (
  numbers: Set<Int>,
) {
  var made = Farm { ..small_farm(today), movements: [] }
  for id in numbers {
    count = made.movements.size + 1
    made.movements.push(Movement { id, day: today, origin: :stocked(100), to: 0, count })
    made.silos[count % 3].deliveries.push(Delivery { id, day: today, pellet: :mm6, kg: count })
  }

  var farm = read_backup(backup(made)) else panic("its records agree")
  expect without_numbers(farm) == without_numbers(made)
  for movement in copy farm.movements {
    for id in [movement.id, ids.new_id] {
      movements.put(edit farm, Movement { ..movement, id }, today)
    }
  }

  for placed in deliveries.all(farm.silos) {
    for id in [placed.delivery.id, ids.new_id] {
      delivery = Delivery { ..placed.delivery, id }
      deliveries.put(edit farm.silos, deliveries.Placed { ..placed, delivery }, today)
    }
  }

  expect farm.movements.size == 2 * numbers.size
    and deliveries.all(farm.silos).size == 2 * numbers.size
  expect read_backup(backup(farm)).map(without_numbers) == without_numbers(farm)
}

// The small farm, as the page wrote it before it had harvests.
const old_backup: [u8] = embed "old_backup.json"

test "a backup from before there were harvests still opens" {
  expect read_backup(old_backup.utf8_lossy()) == small_farm(today)
}

// Both the transfers' text and the figures came from the page as it was then.
test "a backup from before transfers had weights gives the same figures, to the gram" {
  transfers = [
    `{"id":3,"day":20872,"origin":{"pen":1},"to":0,"count":7001}`,
    `{"id":4,"day":20872,"origin":{"pen":0},"to":2,"count":33333}`,
    `{"id":5,"day":20876,"origin":{"pen":1},"to":2,"count":42999}`,
  ]
  text = old_backup.utf8_lossy()
    .replace("20878", "20869")
    .replace(`"count":50000}`, `"count":50000},` + transfers.join(","))
  farm = read_backup(text) else panic("its records agree")
  pens = ledger.run(farm, today, today).on(today)
  expect pens.map(pen => (pen.fish.count, pen.fish.grams, Int(pen.meal.kg)))
    == [(73_668, 84_764_952, 848), (0, 0, 0), (76_332, 130_746_648, 1307)]
}

test "a backup keeps a transfer's weight, even one that its pen can't give" (
  weighed: units.FishGrams,
  id: Int,
) {
  var made = small_farm(today)
  made.movements = [made.movements[1], Movement { ..graded(today, 30_000, weighed), id }]
  if id == 2 { made.movements[0].id = 1 }
  expect read_backup(backup(made)).map(without_numbers) == without_numbers(made)
}

test "the spreadsheet's last column has each day's harvests, even if they empty the pen" {
  var farm = small_farm(today - 1)
  farm.pens[1].set_entry(today - 1, Entry { losses: 10 })
  farm.harvests = [
    Harvest { id: 1, day: today - 1, pen: 1, count: 49_990 },
    Harvest { id: 2, day: today, pen: 0, count: 60_000 },
    Harvest { id: 3, day: today, pen: 0, count: 40_000 },
  ]
  lines = daily_csv(farm, ledger.run(farm, today, today), today)
    .replace("\"", "")
    .lines()
    .map(line => Text(line.trim()))
  expect lines[0].ends_with("Water (°C),Harvested")
  expect lines[1..] == [
    "2027-02-28,North,100000,1000,,,1000,6,,,,",
    "2027-02-28,South,0,0,,,0,6,,10,,49990",
    "2027-03-01,North,0,0,,,0,6,,,,100000",
  ]
}
