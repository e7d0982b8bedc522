import test_tabs { BrowserTab }
import ./driver { go_to, in_logbook, levels, open_farm, shown, today }
import ./rules/farm { Movement }
import ./rules/fixtures { small_farm }
import ./rules/silo { Delivery }

with test_tabs

fn open_logbook() -> BrowserTab {
  var farm = small_farm(today - 2)
  farm.movements.push(Movement { id: 3, day: today - 1, origin: :pen(0), to: 2, count: 400 })
  farm.silos[2].deliveries.push(Delivery { id: 1, day: today + 3, pellet: :mm9, kg: 8000 })
  tab = open_farm(farm)
  go_to(tab, "Logbook")
  tab
}

test "the logbook lists every record, newest first" {
  expect shown(open_logbook(), ".logbook td.wrap") == [
    "8 000 kg of 9 mm to Aft",
    "400 fish moved from North to Spare",
    "100 000 fish of 1 000 g stocked in North",
    "50 000 fish of 2 000 g stocked in South",
    "5 000 kg of 6 mm found in Port",
    "7 000 kg of 9 mm found in Starboard",
  ]
}

test "a record is corrected in place" {
  tab = open_logbook()
  in_logbook(tab, "Change", "stocked in North")
  tab.type("Number of fish", "90000")
  tab.click("Save stocking")
  go_to(tab, "Sheet")
  expect shown(tab, "th.pen small") == ["89 600 fish", "50 000 fish", "400 fish"]
}

test "a stocking can't be deleted while a transfer depends on it" {
  tab = open_logbook()
  in_logbook(tab, "Delete", "stocked in North")
  expect tab.is_visible("North would have 0 fish on Sun 28 Feb, so 400 can't leave it.")
  tab.click("Delete 400 fish moved from North to Spare")
  in_logbook(tab, "Delete", "stocked in North")
  in_logbook(tab, "Delete", "found in Starboard")
  go_to(tab, "Sheet")
  expect shown(tab, "th.pen small") == ["No fish", "50 000 fish", "No fish"]
  expect levels(tab, 0, 1) == ["5.0"] and levels(tab, 1, 1) == [""]
}
