import test_tabs { BrowserTab, css, wait }
import ../driver { cell, open_farm, press_each, saved_meal, today }
import ../rules/fixtures { fed, small_farm }
import ../rules/silo { Delivery }

with test_tabs

// The cursor is on the sheet's first day, which has 900 kg recorded, and a booking is on its last.
fn open_at_the_edge() -> BrowserTab {
  var farm = small_farm(today - 4)
  farm.pens[0].set_entry(today - 4, fed(900, :mm6))
  farm.silos[2].deliveries.push(Delivery { id: 1, day: today + 16, pellet: :mm9, kg: 8000 })
  tab = open_farm(farm)
  tab.click(cell(0, "feed", -4))
  tab
}

test "Delete doesn't clear a figure that moving a booking has turned out of sight" {
  tab = open_at_the_edge()
  tab.press_in(css(".delivery"), "right")
  tab.press_in(css("#pens"), "delete")
  expect saved_meal(tab, 0, -4)?.kg == 900
}

test "a figure that's being typed at midnight isn't lost" {
  tab = open_at_the_edge()
  tab.press("7")
  wait(24h)
  press_each(tab, "5 enter")
  expect saved_meal(tab, 0, -4)?.kg == 75
}

type Turn = midnight | narrowing | booking | later | earlier | arrows | end

fn turn(tab: BrowserTab, how: Turn) {
  match how {
    :midnight => wait(24h)
    :narrowing => tab.resize(390, 800)
    :booking => if tab.count(css(".delivery")) == 1 { tab.press_in(css(".delivery"), "right") }
    :later => tab.click("Later days")
    :earlier => tab.click("Earlier days")
    :arrows => tab.press_in(css("#pens"), "left")
    :end => tab.press_in(css("#pens"), "end")
  }
}

test "however the sheet turns, the cursor is in sight" {
  set_time_limit(3m)
  turns = each(Turn.all.map(how => List.filled(2, how)) + [Turn.all.reversed()])
  tab = open_at_the_edge()
  for how in turns {
    turn(tab, how)
    expect tab.count(css("#pens .current")) == 1
  }
}

test "when the sheet turns by itself, what's being typed stays in its cell" {
  tab = open_at_the_edge()
  tab.press("7")
  turn(tab, each(Turn.midnight, :narrowing))
  expect tab.is_focused("North, Feed, Thu 25 Feb") and tab.value(css(".editor")) == "7"
}
