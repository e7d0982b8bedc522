import test_tabs { BrowserTab, css }
import ../driver { cell, open_farm, open_small_farm, press_each, shown, today }
import ../rules/fixtures { small_farm }
import ../rules/silo { Silo }

with test_tabs

fn open_for_one_week() -> BrowserTab {
  tab = open_small_farm()
  tab.type("Period to order for", "1 week")
  tab
}

test "each size in use is covered or has an amount to order, for the period that was chosen" {
  tab = open_for_one_week()
  tab.reload()
  expect shown(tab, ".orders hgroup p") == ["to feed through Sun 7 Mar"]
  expect shown(tab, ".orders .pellet") == ["6 mm", "9 mm"]

  // South eats 7 170 kg in the week and North 4 171 kg, and there are 7 000 kg on board.
  expect shown(tab, ".orders strong") == ["Covered", "4.4 t"]
  expect shown(tab, ".orders small")
    == ["The pens will eat 3.0 t", "Short from Fri 5 Mar, in 4 days"]
}

test "a fasting day lowers the order" {
  tab = open_for_one_week()
  tab.click(cell(1, "feed", 1))
  tab.press("f")
  expect shown(tab, ".orders strong") == ["Covered", "3.3 t"]
}

test "booking the order covers it, and moving that delivery later opens a gap" {
  tab = open_for_one_week()
  tab.click("Book 9 mm")
  tab.click("Save delivery")
  expect shown(tab, ".orders strong") == ["Covered", "Covered"]
  tab.focus("4.4 t of 9 mm to Starboard on Fri 5 Mar")
  press_each(tab, "right right")
  expect shown(tab, ".orders strong") == ["Covered", "2.3 t"]
}

test "Book says so if every silo holds another size" {
  var farm = small_farm(today)
  farm.table.bands[1].pellet = :mm12
  farm.silos.truncate(2)
  tab = open_farm(farm)
  tab.click("Book 12 mm")
  expect tab.is_visible("No silo is free for 12 mm while it's short.")
  expect tab.count(css("dialog.form-dialog")) == 0
}

test "the picture shows the silos on the sheet's current day" {
  tab = open_small_farm()
  expect shown(tab, ".barge .name") == ["Port", "Starboard", "Aft"]
  expect shown(tab, ".barge .tonnes") == ["5.0 t", "7.0 t", "0.0 t"]
  expect shown(tab, ".barge .size") == ["6 mm", "9 mm"]
  expect shown(tab, ".barge .date") == ["180+ d", "5 Mar", "now"]
  expect tab.attribute(css(".barge [data-silo='0'] .feed rect"), "height")?.to_float() == 17.5
  tab.click(cell(0, "feed", 2))
  expect shown(tab, ".barge .tonnes") == ["3.0 t", "5.0 t", "0.0 t"]
  expect shown(tab, ".barge figcaption") == ["The barge on the morning of Wed 3 Mar"]
}

test "long names in the picture stay over their own silos" {
  var farm = small_farm(today)
  farm.silos =
    List.filled_by(5, i => Silo { name: "Starboard forward silo number {i}", capacity: 100 })
  boxes = open_farm(farm).bounding_boxes(css(".barge .name span"))
  expect boxes.size == 5
  for i in 1..5 { expect not boxes[i - 1].overlaps(boxes[i]) }
}
