// Books, moves and removes deliveries.
import ./ids { new_id }
import ./refusal { check_has_come, refuse }
import ./silo { Delivery, Silo }
import ./units { Day }

// A delivery, and the position of the silo that it's for.
pub data Placed { silo: Size, delivery: Delivery }

pub fn all(silos: [Silo]) -> List<Placed> {
  claim every index, silo in silos {
    every delivery in silo.deliveries { result.has(Placed { silo: index, delivery }) }
  }

  var found = List<Placed>()
  for index, silo in silos {
    found.append(silo.deliveries.map(delivery => Placed { silo: index, delivery }))
  }

  found
}

pub fn find(silos: [Silo], id: Int) -> Placed? {
  all(silos).first_where(it => it.delivery.id == id)
}

// Adds a delivery or replaces the one that has its id, and returns that id.
pub fn put(edit silos: List<Silo>, placed: Placed, today: Day) -> ignorable Int {
  claim succeeds == (placed.silo < silos.size and can_be_dated(placed.delivery, today))
  claim if fails { identical(silos, old silos) }
  claim if succeeds and placed.delivery.id != new_id { result == placed.delivery.id }
  claim if succeeds { keeps_others(old silos, silos, result) }

  // It's there once, as it was entered, and in no other silo.
  claim if succeeds {
    every at, silo in silos {
      silo.deliveries.filter(it => it.id == result)
        == if at == placed.silo { [Delivery { ..placed.delivery, id: result }] } else { [] }
    }
  }

  // A new one replaces none, and comes last in its silo's list.
  claim if succeeds and placed.delivery.id == new_id {
    result != new_id
      and is_added(old silos, silos, placed.silo, Delivery { ..placed.delivery, id: result })
  }

  // Its id is above every other, in any silo.
  claim if succeeds and placed.delivery.id == new_id {
    result > new_id and every silo in old silos {
      every other in silo.deliveries { other.id < result }
    }
  }

  day = placed.delivery.day
  if placed.silo >= silos.size { refuse("That silo has been removed.") }
  if day > today + units.days_ahead { refuse("Deliveries can be booked up to 180 days ahead.") }
  if placed.delivery.has_arrived or day < today { check_has_come(day, today) }

  is_new = placed.delivery.id == new_id
  id = if is_new { ids.unused_id(all(silos).map(it => it.delivery.id)) } else { placed.delivery.id }
  remove(edit silos, id)
  prove every silo in silos { silo.deliveries.filter(it => it.id == id) == [] }
  prove if is_new {
    every at, was in old silos { silos[at].deliveries == was.deliveries }
  }

  insert(edit silos[placed.silo].deliveries, Delivery { ..placed.delivery, id })
  id
}

// A day's bookings are unloaded in the order that they were made.
fn insert(edit list: List<Delivery>, delivery: Delivery) {
  proved require every other in list { other.id != delivery.id }
  claim list.filter(it => it.id == delivery.id) == [delivery]
  claim list.filter(it => it.id != delivery.id) == old list
  claim if every other in old list { other.id < delivery.id } { list == old list + [delivery] }

  list.insert(list.find_where(it => it.id > delivery.id) else list.size, delivery)
}

pub spec fn can_be_dated(delivery: Delivery, today: Day) -> Bool {
  refusal.can_be_recorded(delivery.day, today)
    or (not delivery.has_arrived and today < delivery.day <= today + units.days_ahead)
}

// Every silo has the levels that it had, and all its other deliveries in their order.
spec fn keeps_others(before: [Silo], after: [Silo], id: Int) -> Bool {
  after.size == before.size and every at, was in before {
    identical(after[at], Silo { ..was, deliveries: after[at].deliveries })
      and after[at].deliveries.filter(it => it.id != id) == was.deliveries.filter(it => it.id != id)
  }
}

pub spec fn is_added(before: [Silo], after: [Silo], to: Size, delivery: Delivery) -> Bool {
  after.size == before.size and every at, was in before {
    identical(after[at], Silo { ..was, deliveries: after[at].deliveries })
      and after[at].deliveries == was.deliveries + if at == to { [delivery] } else { [] }
  }
}

pub fn remove(edit silos: List<Silo>, id: Int) {
  claim silos.size == old silos.size
  claim every at, was in old silos {
    identical(silos[at], Silo { ..was, deliveries: silos[at].deliveries })
      and silos[at].deliveries == was.deliveries.filter(delivery => delivery.id != id)
  }

  for edit silo in silos { silo.deliveries.retain(delivery => delivery.id != id) }
}

// Moves a booking to another day. A delivery that has arrived is a record, and stays where it is.
pub fn move(edit silos: List<Silo>, id: Int, day: Day) {
  claim silos.size == old silos.size
  claim every at, was in old silos {
    identical(silos[at], Silo { ..was, deliveries: silos[at].deliveries })
      and silos[at].deliveries == was.deliveries.map(delivery => moved(delivery, id, day))
  }

  for edit silo in silos {
    silo.deliveries = silo.deliveries.map(delivery => moved(delivery, id, day))
  }
}

fn moved(delivery: Delivery, id: Int, day: Day) -> Delivery {
  claim result == Delivery { ..delivery, day: result.day }
  claim if delivery.has_arrived or delivery.id != id {
    result == delivery
  } else {
    result.day == day
  }

  if delivery.id == id and not delivery.has_arrived {
    Delivery { ..delivery, day }
  } else {
    delivery
  }
}
