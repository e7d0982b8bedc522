import test_tabs { css }
import ../driver {
  cell, enter, figures, go_to, has_class, in_logbook, levels, open_farm, open_small_farm, shown,
  south_count, today,
}
import ../rules/farm { Farm }
import ../rules/fixtures { fed, graded, plan_for, small_farm }

with test_tabs

test "a farm that's in order has no notices" {
  expect open_small_farm().count(css(".notices li")) == 0
}

test "a missing feed figure is pointed out until it's filled in" {
  var farm = small_farm(today - 1)
  farm.pens[0].set_entry(today - 1, fed(900, :mm6))
  tab = open_farm(farm)
  expect shown(tab, ".notices p")[0].starts_with("1 feed figure is missing")
  tab.click("Show")
  expect has_class(tab, cell(1, "feed", -1), "current")
  tab.press("p")
  expect tab.count(css(".notices li")) == 0
}

test "a delivery that's due is counted for its day, and after that only if it arrived" {
  var farm = small_farm(today)
  farm.silos[2].deliveries.push(Delivery { id: 1, day: today, pellet: :mm12, kg: 8000 })
  tab = open_farm(farm)
  expect shown(tab, ".notices p") == ["8.0 t of 12 mm for Aft is due today."]
  expect levels(tab, 2, 1) == ["8.0"]
  tab.click("It has arrived")
  expect tab.count(css(".notices li")) == 0 and tab.count(css(".delivery.arrived")) == 1
  tab.click("Undo")
  test_tabs.wait(24h)
  expect shown(tab, ".notices p")[1]
    == "8.0 t of 12 mm for Aft, Mon 1 Mar. It isn't counted until it's marked as arrived."
  expect levels(tab, 2, 1) == [""]
}

test "feed that no silo held is pointed out until a level is entered" {
  var farm = small_farm(today - 1)
  farm.pens[0].set_entry(today - 1, fed(900, :mm6))
  farm.pens[1].set_entry(today - 1, fed(7600, :mm9))
  tab = open_farm(farm)
  expect shown(tab, ".notices p")[0].starts_with("The pens have had 0.6 t more 9 mm")
  tab.click("Enter level")
  tab.type("Amount (kg)", "3000")
  tab.click("Save level")
  expect tab.count(css(".notices li")) == 0 and levels(tab, 1, 1) == ["1.9"]
}

test "feed in a plan's fast counts as usual, and is pointed out unless it's zero" {
  tab = open_farm(Farm { ..small_farm(today), plans: [plan_for(today)] })
  due = "The plan to harvest all the fish from South is due today."
  enter(tab, cell(1, "feed", 0), "900")
  expect has_class(tab, cell(1, "feed", 0), "recorded") and levels(tab, 1, 1) == ["6.1"]
  expect shown(tab, ".notices p") == [
    due,
    "The plan to harvest all the fish from South, Mon 1 Mar. Its fast was broken by feed on Mon 1 Mar.",
  ]
  expect south_count(tab) == "50 000 fish"
  expect figures(tab, 1, "weight", 2) == ["2000", ""]
  tab.click("Change")
  expect shown(tab, ".effect p")[0].contains(" 100.7 t,")
  tab.click("Cancel")
  enter(tab, cell(1, "feed", 0), "0")
  expect shown(tab, ".notices p") == [due]
}

test "losses are recorded though they leave a plan short, which is pointed out" {
  var farm = small_farm(today)
  farm.plans = [plan_for(today + 7, count: 30_000), plan_for(today + 9, count: 20_000, id: 2)]
  tab = open_farm(farm)
  expect figures(tab, 1, "feed", 11)[2..].join("|") == "1016|{"fast|".repeat(7)}"
  expect tab.count(css(".notices li")) == 0
  enter(tab, cell(1, "losses", 0), "100")
  expect south_count(tab) == "49 900 fish"
  expect shown(tab, ".notices p") == [
    "The plan to harvest 20 000 fish from South, Wed 10 Mar. It asks for too many, and takes the 19 900 that will be left.",
  ]
}

test "a correction that leaves a pen too light for a transfer's weight is saved, and pointed out" {
  var farm = small_farm(today)
  farm.movements.push(graded(today, 40_000, 2300))
  tab = open_farm(farm)
  expect tab.count(css(".notices li")) == 0
  in_logbook(tab, "Change", "stocked in South")
  tab.type("Average weight (g)", "1800")
  tab.click("Save stocking")
  go_to(tab, "Sheet")
  expect shown(tab, ".notices p") == [
    "40 000 fish of 2 300 g moved from South to Spare, Mon 1 Mar. South can't spare that weight, so they count at its average, 1 800 g. A sample in Spare would set its weight.",
  ]
  expect figures(tab, 2, "weight", 1) == ["1800"]
  tab.click("Change")
  expect tab.value("Average weight (g)") == "2300"
  tab.click("Cancel")
  tab.click("Undo")
  expect tab.count(css(".notices li")) == 0 and figures(tab, 2, "weight", 1) == ["2300"]
}

test "a weight that isn't used is pointed out until the fish's new pen is weighed or empty" {
  var farm = small_farm(today - 40)
  farm.movements.push(graded(today - 30, 49_000, 3000))
  tab = open_farm(farm)
  enter(tab, cell(1, "weight", 0), "2700")
  expect tab.has_text(css(".notices"), "moved from South to Spare")
  (measure, text) = each(("weight", "2700"), ("losses", "49 000"))
  enter(tab, cell(2, measure, 0), text)
  expect not tab.has_text(css(".notices"), "moved from South to Spare")
}
