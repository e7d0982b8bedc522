import test_tabs { css }
import ../driver { cell, has_class, levels, open_farm, open_small_farm, shown, today }
import ../rules/fixtures { fed, small_farm }

with test_tabs

test "a farm that's in order has no notices" {
  expect open_small_farm().count(css(".notices li")) == 0
}

test "a missing feed figure is pointed out until it's filled in" {
  var farm = small_farm(today - 1)
  farm.pens[0].set_entry(today - 1, fed(900, :mm6))
  tab = open_farm(farm)
  expect shown(tab, ".notices p")[0].starts_with("1 feed figure is missing")
  tab.click("Show")
  expect has_class(tab, cell(1, "feed", -1), "current")
  tab.press("p")
  expect tab.count(css(".notices li")) == 0
}

test "a delivery that's due is counted for its day, and after that only if it arrived" {
  var farm = small_farm(today)
  farm.silos[2].deliveries.push(Delivery { id: 1, day: today, pellet: :mm12, kg: 8000 })
  tab = open_farm(farm)
  expect shown(tab, ".notices p") == ["8.0 t of 12 mm for Aft is due today."]
  expect levels(tab, 2, 1) == ["8.0"]
  tab.click("It has arrived")
  expect tab.count(css(".notices li")) == 0 and tab.count(css(".delivery.arrived")) == 1
  tab.click("Undo")
  test_tabs.wait(24h)
  expect shown(tab, ".notices p")[1]
    == "8.0 t of 12 mm for Aft, Mon 1 Mar. It isn't counted until it's marked as arrived."
  expect levels(tab, 2, 1) == [""]
}

test "feed that no silo held is pointed out until a level is entered" {
  var farm = small_farm(today - 1)
  farm.pens[0].set_entry(today - 1, fed(900, :mm6))
  farm.pens[1].set_entry(today - 1, fed(7600, :mm9))
  tab = open_farm(farm)
  expect shown(tab, ".notices p")[0].starts_with("The pens have had 0.6 t more 9 mm")
  tab.click("Enter level")
  tab.type("Amount (kg)", "3000")
  tab.click("Save level")
  expect tab.count(css(".notices li")) == 0 and levels(tab, 1, 1) == ["1.9"]
}
