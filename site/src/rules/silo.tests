const today: Day = 20_000

fn holding(kg: Int, pellet: Pellet) -> Contents { Contents { pellet, kg } }

fn booking(kg: LoadKg, pellet: Pellet) -> Delivery { Delivery { id: 1, day: today, pellet, kg } }

test "the emptiest silo of the right size is finished first" {
  var silos: List<Contents> = [holding(900, :mm6), holding(50, :mm9), holding(300, :mm6)]
  expect draw(edit silos, :mm6, 400) == 0
  expect silos.map(silo => silo.kg) == [800, 50, 0]
}

test "a size that runs out isn't made up from another" {
  var silos: List<Contents> = [holding(900, :mm6), holding(50, :mm9)]
  expect draw(edit silos, :mm9, 400) == 350
  expect silos.map(silo => silo.kg) == [900, 0]
}

test "a booking only fills the room that there is" {
  var silo = holding(700, :mm6)
  expect silo.unload(booking(500, :mm6), 1000, today) == :overflows(200)
  expect silo == holding(1000, :mm6)
}

test "a booking of another size needs an empty silo" {
  var silo = holding(1, :mm6)
  expect silo.unload(booking(500, :mm9), 1000, today) == :blocked(holding(1, :mm6))
  silo.kg = 0
  expect silo.unload(booking(500, :mm9), 1000, today) == :fits
  expect silo == holding(500, :mm9)
}

test "a booking that never arrived isn't counted" {
  var silo = Contents {}
  expect silo.unload(booking(500, :mm9), 1000, today + 1) == :overdue
  expect silo.kg == 0
}

test "a delivery that has arrived overrules the estimate" {
  var silo = holding(700, :mm6)
  expect silo.unload(Delivery { ..booking(500, :mm6), has_arrived: true }, 1000, today)
    == :overfills(200)
  expect silo.unload(Delivery { ..booking(400, :mm9), has_arrived: true }, 1000, today)
    == :replaces(holding(1200, :mm6))
  expect silo == holding(400, :mm9)
}
