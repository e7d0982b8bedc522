// Moves a booked delivery along its lane. The forecast follows a drag, but only the drop is saved.
import page
import extra/sortable/dragging
import ../book
import ../rules/deliveries
import ../rules/silo { Delivery }
import ../rules/units { Day }
import ../sheet/period

data Grip { id: Int, day: Day, x: F64 }

var grip: Grip? = none

pub live drag = dragging.drag<Int>(
  on.lift: follow(),
  on.follow: follow(),
  on.drop: drop(),
  on.cancel: book.try_out(none),
)

task cancel_at_escape {
  run while @drag.is_lifted

  await Window.wait_for_key("Escape")
  book.try_out(none)
  @drag.stop()
}

pub fn press(delivery: Delivery, pointer: PointerEvent) {
  if delivery.has_arrived { return }
  @grip = Grip { id: delivery.id, day: delivery.day, x: pointer.client_x }
  @drag.begin(delivery.id, pointer.handle, on_handle: true)
}

fn follow() {
  held = @grip else return
  track = page.rect("#daily-totals") else return
  days = ((@drag.pointer.x - held.x) * F64(period.count) / track.width).round()
  shown =
    (held.day + days.to_int_clamped(-period.count, period.count)).clamp(period.first, period.last)
  book.try_out(book.Trial { id: held.id, day: max(shown, book.today) })
}

fn drop() {
  trial = book.trial else return
  book.try_out(none)
  move_to(trial.id, trial.day)
}

pub fn nudge(delivery: Delivery, by_days: Int) {
  if delivery.has_arrived { return }
  day = (delivery.day + by_days).clamp(book.today, book.last_day)
  move_to(delivery.id, day)
  period.reveal_day(day)
}

fn move_to(id: Int, day: Day) {
  book.try_change(farm => deliveries.move(edit farm.silos, id, day))
}
