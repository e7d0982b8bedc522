import test_tabs { css }
import ../driver {
  AddForm, fill_form, go_to, lane_label, levels, open_farm, open_small_farm, order_of_9_mm,
  save_as_another_tab, saved_farm, send_form, shown, today,
}
import ../rules/fixtures { small_farm }
import ../rules/silo { Delivery }

with test_tabs

test "a delivery is previewed, booked, changed and deleted" {
  tab = open_small_farm()
  fill_form(tab, :delivery, [
    ("Silo", "Starboard"), ("Date", "2027-03-03"), ("Amount (kg)", "10000"),
  ])
  expect shown(tab, ".effect") == ["With these 10.0 t, Starboard runs empty on Wed 10 Mar."]
  tab.click("Save delivery")
  tab.click("10.0 t of 9 mm to Starboard on Wed 3 Mar")
  tab.type("Silo", "Aft")
  tab.click("Save delivery")
  expect tab.count(css(".delivery")) == 1 and levels(tab, 2, 3) == ["", "", "10.0"]
  tab.click("10.0 t of 9 mm to Aft on Wed 3 Mar")
  tab.click("Delete")
  expect tab.count(css(".delivery")) == 0
}

test "the form warns of a load that won't fit or would mix sizes" {
  tab = open_small_farm()
  fill_form(tab, :delivery, [("Silo", "Port"), ("Date", "2027-03-02"), ("Amount (kg)", "19000")])
  expect shown(tab, ".effect") == ["3.0 t of it won't fit, and isn't counted."]
  tab.type("Pellet", "9 mm")
  expect shown(tab, ".effect") == ["It can't go in on top of 4.0 t of 6 mm, so it isn't counted."]
  tab.click("Save delivery")
  expect levels(tab, 0, 2) == ["4.0", "3.0"] and tab.count(css(".delivery.troubled")) == 1
}

test "a delivery can't have arrived tomorrow, and a canceled form changes nothing" {
  tab = open_small_farm()
  fill_form(tab, :delivery, [("Silo", "Port"), ("Date", "2027-03-02"), ("Amount (kg)", "1000")])
  tab.click("It has arrived")
  tab.click("Save delivery")
  expect tab.is_visible("Tue 2 Mar hasn't come yet, so nothing can be recorded for it.")
  tab.click("Cancel")
  expect tab.is_disabled("Undo")
  fill_form(tab, :delivery, [])
  expect tab.value("Amount (kg)") == ""
}

test "a silo's level replaces the estimate, up to its capacity" {
  tab = open_small_farm()
  send_form(tab, :level, [("Silo", "Starboard"), ("Amount (kg)", "20001")])
  expect shown(tab, "dialog .alert") == ["Starboard holds 20 000 kg at most."]
  tab.type("Amount (kg)", "2500")
  tab.click("Save level")
  expect levels(tab, 1, 3) == ["1.5", "0.5", "empty"]
}

test "a form doesn't save over a delivery that has taken its number in another tab" {
  var farm = small_farm(today)
  farm.silos[2].deliveries.push(Delivery { id: 1, day: today + 1, pellet: :mm9, kg: 8000 })
  tab = open_farm(farm)
  tab.click(css(".delivery"))

  farm.silos[2].deliveries.clear()
  farm.silos[0].deliveries = [
    Delivery { id: 1, day: today, pellet: :mm6, kg: 3000, has_arrived: true },
  ]
  save_as_another_tab(tab, farm)
  tab.click("Save delivery")
  expect saved_farm(tab) == farm
  expect shown(tab, "dialog .alert.danger")
    == ["Another tab has changed this delivery. Close this, and open it again."]
}

test "a delivery that has arrived is counted in full, with a warning if the silo can't hold it" {
  tab = open_small_farm()
  fill_form(tab, :delivery, [
    ("Silo", "Starboard"), ("Date", "2027-03-01"), ("Amount (kg)", "120000"),
  ])
  tab.click("It has arrived")
  expect shown(tab, ".effect.warning") == [
    "It's counted in full, which is 107.0 t more than the silo holds. Check the amount and the level.",
  ]
  tab.click("Save delivery")
  expect levels(tab, 1, 1) == ["126.0"] and tab.count(css(".delivery.troubled")) == 1
}

test "a delivery and a level take spaces between thousands, and no comma" {
  tab = open_small_farm()
  send_form(tab, :delivery, [("Silo", "Aft"), ("Date", "2027-03-04"), ("Amount (kg)", "10,000")])
  expect shown(tab, "dialog .alert") == ["A delivery is in whole kilograms, from 1 to 1 000 000."]
  expect tab.is_disabled("Undo")
  tab.type("Amount (kg)", "10 000")
  tab.click("Save delivery")
  expect shown(tab, ".delivery") == ["10.0 t"]

  send_form(tab, :level, [("Amount (kg)", "4 500")])
  expect levels(tab, 0, 1) == ["3.5"]
}

test "a delivery that has arrived replaces another size, after a warning" {
  tab = open_small_farm()
  fill_form(tab, :delivery, [("Silo", "Port"), ("Pellet", "9 mm"), ("Amount (kg)", "8000")])
  tab.click("It has arrived")
  expect shown(tab, ".effect.warning")
    == ["The 5.0 t of 6 mm that the silo was thought to hold is written off."]
  tab.click("Save delivery")
  expect levels(tab, 0, 1) == ["8.0"] and lane_label(tab, 0) == "Empty Tue 9 Mar"
  expect shown(tab, ".orders li strong") == ["3.1 t", "27.7 t"]
}

test "a level is for a day that has come, and replaces that silo's level for the day" {
  tab = open_small_farm()
  send_form(tab, :level, [("Silo", "Starboard"), ("Date", "2027-03-02"), ("Amount (kg)", "0")])
  expect shown(tab, "dialog .danger")
    == ["Tue 2 Mar hasn't come yet, so nothing can be recorded for it."]
  tab.type("Date", "2027-03-01")
  tab.click("Save level")
  expect lane_label(tab, 1) == "Empty now" and order_of_9_mm(tab) == "42.7 t"

  send_form(tab, :level, [("Silo", "Starboard"), ("Amount (kg)", "20 000")])
  go_to(tab, "Logbook")
  expect shown(tab, ".logbook td.wrap").filter(text => text.contains("Starboard"))
    == ["20 000 kg of 9 mm found in Starboard"]
}

test "each form opens on its first number, and says which of its numbers may be left blank" {
  (form, first, placeholder) = each(
    (AddForm.delivery, "Amount (kg)", ""),
    (AddForm.level, "Amount (kg)", ""),
    (AddForm.stocking, "Number of fish", ""),
    (AddForm.transfer, "Number of fish", "Optional"),
    (AddForm.harvest, "Number of fish", "Optional"),
    (AddForm.plan, "Number of fish", "All"),
  )
  tab = open_small_farm()
  fill_form(tab, form, [])
  expect tab.is_focused(first)
  optional = css("dialog [inputmode='numeric']:not([required])")
  expect tab.count(optional) == if placeholder.is_empty() { 0 } else { 1 }
  if not placeholder.is_empty() { expect tab.attribute(optional, "placeholder") == placeholder }
}
