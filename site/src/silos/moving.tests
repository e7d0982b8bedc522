import test_tabs { BrowserTab, css }
import ../driver { lane_label, levels, open_farm, press_each, today }
import ../rules/fixtures { small_farm }

with test_tabs

fn open_with_delivery(has_arrived: Bool) -> BrowserTab {
  var farm = small_farm(today)
  day = if has_arrived { today } else { today + 2 }
  farm.silos[1].deliveries.push(Delivery { id: 1, day, pellet: :mm9, kg: 10_000, has_arrived })
  open_farm(farm)
}

fn hold_over(tab: BrowserTab, ahead: Int) {
  tab.point_at(css(".delivery"), 28.0, 8.0)
  tab.pointer_down()
  tab.point_at(css(".lane[data-silo='1'] .level[data-ahead='{ahead}']"), 20.0, 40.0)
}

test "the empty date follows a drag, and the drop is one step for Undo" {
  tab = open_with_delivery(false)
  expect lane_label(tab, 1) == "Empty Wed 10 Mar"
  hold_over(tab, 7)
  expect lane_label(tab, 1) == "Empty Fri 5 Mar, refilled Mon 8 Mar, empty again Fri 12 Mar"
  expect tab.is_disabled("Undo")
  tab.pointer_up()
  expect tab.is_visible("10.0 t of 9 mm to Starboard on Mon 8 Mar")
    and tab.count(css("dialog")) == 0
  tab.click("Undo")
  expect lane_label(tab, 1) == "Empty Wed 10 Mar" and tab.is_disabled("Undo")
}

test "Escape puts a dragged delivery back" {
  tab = open_with_delivery(false)
  hold_over(tab, 7)
  tab.press("escape")
  tab.pointer_up()
  expect lane_label(tab, 1) == "Empty Wed 10 Mar" and tab.is_disabled("Undo")
}

test "a booking can't be dragged into the past" {
  tab = open_with_delivery(false)
  hold_over(tab, -3)
  tab.pointer_up()
  expect levels(tab, 1, 1) == ["16.0"]
}

test "the arrow keys move a booking a day at a time" {
  tab = open_with_delivery(false)
  tab.focus(css(".delivery"))
  press_each(tab, "right right right left")
  expect tab.is_focused("10.0 t of 9 mm to Starboard on Fri 5 Mar")
}

test "a delivery that has arrived stays where it is" {
  tab = open_with_delivery(true)
  tab.press_in(css(".delivery"), "right")
  hold_over(tab, 5)
  tab.pointer_up()
  expect tab.is_disabled("Undo")
}
