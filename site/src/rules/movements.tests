import ./fixtures { small_farm }

const today: Day = 20_878

test "a new stocking replaces no other, whatever their ids" {
  var farm = small_farm(today)
  (farm.movements[0].id, farm.movements[1].id) = each((0, 1), (-2, -1))
  for _ in 0..2 {
    put(
      edit farm,
      Movement { id: new_id, day: today, origin: :stocked(90), to: 2, count: 7 },
      today,
    )
  }

  expect farm.movements.map(it => Int(it.count)) == [100_000, 50_000, 7, 7]
}
