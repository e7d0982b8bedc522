// A record's id, by which it's changed or deleted. Movements, harvests, plans and deliveries each
// have their own, counted from 1.

// A record that hasn't been saved yet has this id.
pub const new_id = 0

const largest_id = 1 << 62

pub trait Record {
  record_id(self) -> Int
  with_id(self, id: Int) -> Self
}

pub fn find<T: Record + Copy>(records: [T], id: Int) -> T? {
  records.first_where(it => it.record_id() == id)
}

// Adds a record, or replaces the one that has its id, and returns that id. A replaced one keeps its
// place, since those on one day happen in the order that they were entered.
pub fn put<T: Record + Copy + Owned>(edit records: List<T>, record: T) -> Int {
  id = record.record_id()
  if id != new_id and records.find_where(it => it.record_id() == id) is some(at) {
    records[at] = record
    return id
  }

  next = unused_id(records.map(it => it.record_id()))
  records.push(record.with_id(next))
  next
}

pub fn unused_id(taken: [Int]) -> Int {
  claim result > new_id and every id in taken { id < result }

  max(taken.max() else new_id, new_id) + 1
}

// A backup that was made elsewhere may count from 0, which a form would take for a new record, or
// have an id so large that there's no next one.
pub fn is_usable(id: Int) -> Bool { id != new_id and id <= largest_id }
