import test_tabs
import ../driver {
  cell, enter, figures, go_to, harvest_south, in_logbook, open_small_farm, order_of_9_mm,
  saved_farm, shown, south_count, starboard_label, today,
}
import ../rules/fixtures { small_farm }

with test_tabs

test "harvested fish aren't lost, and no feed is ordered for them" {
  tab = open_small_farm()
  expect starboard_label(tab) == "Empty Fri 5 Mar" and order_of_9_mm(tab) == "35.7 t"
  harvest_south(tab, "50 001")
  expect shown(tab, "dialog .danger")
    == ["South would have 50 000 fish on Mon 1 Mar, so 50 001 can't leave it."]
  tab.type("Number of fish", "20 000")
  tab.click("Save harvest")
  expect south_count(tab) == "30 000 fish"
  expect ["weight", "losses", "feed"].flat_map(row => figures(tab, 1, row, 1))
    == ["2000", "", "600"]
  expect starboard_label(tab) == "Empty Sun 7 Mar" and order_of_9_mm(tab) == "26.6 t"
  tab.click(cell(1, "losses", 0))
  expect shown(tab, ".inspector p") == [
    "50 000 fish of 2 000 g stocked in South. 20 000 fish harvested from South. 30 000 fish are left in the pen.",
  ]
}

test "a corrected harvest can take what the day's losses leave, and no more" {
  tab = open_small_farm()
  harvest_south(tab, "20 000")
  enter(tab, cell(1, "losses", 0), "10")
  in_logbook(tab, "Change", "harvested from South")
  tab.type("Number of fish", "50 000")
  tab.click("Save harvest")
  expect shown(tab, "dialog .danger")
    == ["South would have 49 990 fish on Mon 1 Mar, so 50 000 can't leave it."]
  tab.type("Number of fish", "49 990")
  tab.click("Save harvest")
  go_to(tab, "Sheet")
  expect south_count(tab) == "No fish"
}

test "a harvest keeps its weight when it's opened again, and can be deleted and brought back" {
  tab = open_small_farm()
  harvest_south(tab, "300", grams: "2 150")
  in_logbook(tab, "Change", "harvested from South")
  expect tab.value("Average weight (g)") == "2150"
  tab.click("Cancel")
  expect shown(tab, ".logbook td.wrap").has("300 fish of 2 150 g harvested from South")
  in_logbook(tab, "Delete", "harvested from South")
  expect saved_farm(tab) == small_farm(today)
  tab.click("Undo")
  expect saved_farm(tab)?.harvests
    == [Harvest { id: 1, day: today, pen: 1, count: 300, weighed: 2150 }]
}
