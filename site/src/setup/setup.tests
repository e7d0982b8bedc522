import test_tabs { css }
import ../driver {
  cell, change_setting, figures, go_to, open_farm, open_small_farm, saved_farm, shown, today,
}
import ../rules/farm { Movement, Pen }
import ../rules/fixtures { small_farm }

with test_tabs

test "pens are added and renamed, but not to a blank" {
  tab = open_small_farm()
  go_to(tab, "Farm")
  tab.click("Add a pen")
  change_setting(tab, "Name of pen 1", " Merd Å ")
  change_setting(tab, "Name of pen 2", " ")
  expect tab.value("Name of pen 2") == "South"
  go_to(tab, "Sheet")
  expect shown(tab, "th.pen strong") == ["Merd Å", "South", "Spare", "Pen 4"]
}

test "removing an unused pen leaves the others with their own fish" {
  var farm = small_farm(today)
  farm.pens.push(Pen { name: "East" })
  farm.pens.push(Pen { name: "West" })
  farm.movements.push(Movement { id: 3, day: today, origin: :pen(0), to: 3, count: 500 })
  farm.movements.push(Movement { id: 4, day: today, origin: :pen(3), to: 4, count: 200 })
  tab = open_farm(farm)
  tab.click(cell(4, "weight", 0))
  go_to(tab, "Farm")
  tab.click("Remove West")
  expect tab.is_visible("West has had fish, so it has to stay in the records.")
  tab.click("Remove Spare")
  go_to(tab, "Sheet")
  expect shown(tab, "th.pen small") == ["99 500 fish", "50 000 fish", "300 fish", "200 fish"]
}

test "a silo with records is only removed after a question" {
  tab = open_small_farm()
  go_to(tab, "Farm")
  tab.click("Remove Aft")
  tab.click("Remove Port")
  tab.click("Cancel")
  tab.click("Remove Starboard")
  tab.click("Remove")
  change_setting(tab, "Capacity of Port", "10000")
  go_to(tab, "Sheet")
  expect shown(tab, ".lane-name strong") == ["Port"]
  expect tab.attribute(css(".barge .feed rect"), "height")?.to_float() == 35.0
}

test "a long barge is drawn in sections" {
  tab = open_small_farm()
  go_to(tab, "Farm")
  for _ in 0..4 { tab.click("Add a silo") }
  go_to(tab, "Sheet")
  expect tab.count(css(".barge svg")) == 2 and tab.count(css(".barge .tonnes")) == 7
}

test "the usual temperatures set the appetite where there's no reading" {
  tab = open_small_farm()
  go_to(tab, "Farm")
  change_setting(tab, "February", "4")
  change_setting(tab, "March", "6")
  go_to(tab, "Sheet")
  expect figures(tab, 0, "temperature", 1) == ["5.0"] and figures(tab, 0, "feed", 1) == ["500"]
}

test "a usual temperature takes a decimal comma, and a capacity takes a space" {
  var farm = small_farm(today)
  farm.normals.months[2] = 6.5
  farm.silos[2].capacity = 25_000
  tab = open_small_farm()
  go_to(tab, "Farm")
  change_setting(tab, "March", "6,5")
  change_setting(tab, "Capacity of Aft", "25 000")
  expect saved_farm(tab) == farm
  change_setting(tab, "March", "6,55")
  expect tab.is_visible("A temperature is from -2 to 30 °C, with one decimal at most.")
  expect saved_farm(tab) == farm
  expect tab.value("March") == "6.5" and tab.value("Capacity of Aft") == "25000"
}
