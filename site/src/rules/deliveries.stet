// Books, moves and removes deliveries.
import ./refusal { check_has_come, refuse }
import ./silo { Delivery, Silo }
import ./units { Day }

// A delivery that hasn't been saved yet has this id.
pub const new_id = 0

// A delivery, and the position of the silo that it's for.
pub data Placed { silo: Size, delivery: Delivery }

pub fn all(silos: [Silo]) -> List<Placed> {
  var found = List<Placed>()
  for index, silo in silos {
    found.append(silo.deliveries.map(delivery => Placed { silo: index, delivery }))
  }

  found
}

pub fn find(silos: [Silo], id: Int) -> Placed? {
  all(silos).first_where(it => it.delivery.id == id)
}

// Adds a delivery or replaces the one that has its id, and returns that id.
pub fn put(edit silos: List<Silo>, placed: Placed, today: Day) -> ignorable Int {
  day = placed.delivery.day
  if placed.silo >= silos.size { refuse("That silo has been removed.") }
  if day > today + units.days_ahead { refuse("Deliveries can be booked up to 180 days ahead.") }
  if placed.delivery.has_arrived or day < today { check_has_come(day, today) }

  highest = all(silos).map(it => it.delivery.id).max() else new_id
  id = if placed.delivery.id == new_id { highest + 1 } else { placed.delivery.id }
  remove(edit silos, id)
  edit list = silos[placed.silo].deliveries
  list.push(Delivery { ..placed.delivery, id })
  list.sort_by(delivery => delivery.id)
  id
}

pub fn remove(edit silos: List<Silo>, id: Int) {
  for edit silo in silos { silo.deliveries.retain(delivery => delivery.id != id) }
}

// Moves a booking to another day. A delivery that has arrived is a record, and stays where it is.
pub fn move(edit silos: List<Silo>, id: Int, day: Day) {
  for edit silo in silos {
    silo.deliveries = silo.deliveries.map(delivery => moved(delivery, id, day))
  }
}

fn moved(delivery: Delivery, id: Int, day: Day) -> Delivery {
  claim result == Delivery { ..delivery, day: result.day }
  claim if delivery.has_arrived or delivery.id != id {
    result == delivery
  } else {
    result.day == day
  }

  if delivery.id == id and not delivery.has_arrived {
    Delivery { ..delivery, day }
  } else {
    delivery
  }
}
