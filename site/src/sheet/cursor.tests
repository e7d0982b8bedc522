import test_tabs { BrowserTab, css, wait }
import ../driver { cell, open_farm, press_each, saved_farm, today }
import ../rules/fixtures { fed, small_farm }
import ../rules/silo { Delivery }

with test_tabs

// The cursor is on the sheet's first day, which has 900 kg recorded, and a booking is on its last.
fn open_at_the_edge() -> BrowserTab {
  var farm = small_farm(today - 4)
  farm.pens[0].set_entry(today - 4, fed(900, :mm6))
  farm.silos[2].deliveries.push(Delivery { id: 1, day: today + 16, pellet: :mm9, kg: 8000 })
  tab = open_farm(farm)
  tab.click(cell(0, "feed", -4))
  tab
}

fn first_feed(tab: BrowserTab) -> Int? {
  meal = try (try saved_farm(tab)).pens[0].entry(today - 4).meal
  Int(meal.kg)
}

test "Delete doesn't clear a figure that moving a booking has turned out of sight" {
  tab = open_at_the_edge()
  tab.press_in(css(".delivery"), "right")
  tab.press_in(css("#pens"), "delete")
  expect first_feed(tab) == 900
}

test "a figure that's being typed at midnight isn't lost" {
  tab = open_at_the_edge()
  tab.press("7")
  wait(24h)
  press_each(tab, "5 enter")
  expect first_feed(tab) == 75
}
