import test_tabs { css }
import ../driver {
  cell, enter, figures, has_class, lane_label, levels, open_farm, open_small_farm, order_of_9_mm,
  press_each, saved_farm, saved_meal, send_form, shown, today, transfer_fields,
}
import ../rules/farm { Meal }
import ../rules/fixtures { fed, plan_for, small_farm }

with test_tabs

test "fasting days put off the growth, and can be ended again" {
  tab = open_small_farm()
  tab.click(cell(0, "feed", 1))
  press_each(tab, "shift+right f")
  expect figures(tab, 0, "feed", 4) == ["1000", "fast", "fast", "1010"]
  expect figures(tab, 1, "feed", 2) == ["1000", "1008"]
  tab.click("End fasting")
  expect figures(tab, 0, "feed", 4) == ["1000", "1010", "1020", "1030"]
}

test "a drag selects a block, and stops selecting when it's let go" {
  tab = open_small_farm()
  tab.drag(cell(0, "weight", 1), cell(1, "feed", 2))
  tab.hover(cell(1, "feed", 5))
  tab.click("Mark fasting")
  expect figures(tab, 0, "feed", 4) == ["1000", "fast", "fast", "1010"]
  expect figures(tab, 1, "feed", 4) == ["1000", "fast", "fast", "1008"]
}

test "fasting a whole day leaves recorded feed and empty pens alone" {
  tab = open_small_farm()
  enter(tab, cell(0, "feed", 0), "640")
  tab.click("Mon 1 Mar")
  tab.click("Mark fasting")
  expect [0, 1, 2].flat_map(pen => figures(tab, pen, "feed", 1)) == ["640", "fast", ""]
}

test "Fed as planned fills only blank days that have come" {
  var farm = small_farm(today - 2)
  farm.pens[0].set_entry(today - 1, fed(0, :mm6))
  tab = open_farm(farm)
  tab.drag(cell(0, "feed", -2), cell(0, "feed", 1))
  tab.click("Fed as planned")
  expect tab.texts(css("#pens .recorded")) == ["1000", "0", "1010"]
  expect has_class(tab, cell(0, "feed", 1), "projected") and tab.is_disabled("Fed as planned")
}

test "with only the feed showing, the cursor stays with its pen" {
  tab = open_small_farm()
  tab.click(cell(1, "temperature", 0))
  tab.click("Feed only")
  expect tab.count(css("#pens tbody tr")) == 3 and has_class(tab, cell(1, "feed", 0), "current")
}

test "after the sheet is turned, the buttons act on a day that's in sight" {
  tab = open_small_farm()
  tab.click("Later days")
  tab.click("Mark fasting")
  expect has_class(tab, cell(0, "feed", 7), "fasting")
}

test "a plan's fasting day names its plan, until F marks it as the operator's" {
  planned = Farm { ..small_farm(today), plans: [plan_for(today + 7)] }
  tab = open_farm(planned)
  thursday = cell(1, "feed", 3)
  tab.click(thursday)
  expect has_class(tab, thursday, "planned_fast")
  expect tab.has_text(css(".inspector"), "the plan to harvest all the fish from South on Mon 8 Mar")
  tab.press("f")
  expect has_class(tab, thursday, "fasting")
    and tab.is_visible("A fasting day, with no feed and no growth.")
  tab.press("f")
  expect has_class(tab, thursday, "planned_fast") and saved_farm(tab) == planned
}

test "feed that's typed over an empty pen's 0 has the size for the fish that have come" {
  tab = open_small_farm()
  enter(tab, cell(2, "feed", 0), "0")
  send_form(tab, :transfer, transfer_fields("South", "Spare", "20 000", grams: "2300"))
  expect shown(tab, "th.pen .pellet") == ["6 mm", "9 mm", "9 mm"]
  enter(tab, cell(2, "feed", 0), "460")
  expect saved_meal(tab, 2, 0) == Meal { kg: 460, pellet: :mm9 }
  expect levels(tab, 0, 1) == ["4.0"]
  expect lane_label(tab, 1) == "Empty Fri 5 Mar" and order_of_9_mm(tab) == "35.7 t"

  tab.click(cell(2, "feed", 0))
  tab.type("Pellet that was fed", "6 mm")
  enter(tab, cell(2, "feed", 0), "470")
  expect saved_meal(tab, 2, 0) == Meal { kg: 470, pellet: :mm6 }
}
