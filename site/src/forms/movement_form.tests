import test_tabs { BrowserTab }
import ../driver { add, cell, enter, figures, open_farm, open_small_farm, shown, today }
import ../rules/fixtures { small_farm }

with test_tabs

fn fill_transfer(tab: BrowserTab, from: Str, to: Str, count: Str) {
  add(tab, "Transfer")
  tab.type("From", from)
  tab.type("To", to)
  tab.type("Number of fish", count)
}

test "stocking fills the empty pen, which is then fed" {
  tab = open_small_farm()
  add(tab, "Stocking")
  tab.type("Number of fish", "120000")
  tab.type("Average weight (g)", "150")
  tab.click("Save stocking")
  expect shown(tab, "th.pen small")[2] == "120 000 fish"
  expect figures(tab, 2, "feed", 1) == ["180"]
}

test "a transfer keeps the fish and their weight, and mixes the averages" {
  tab = open_small_farm()
  fill_transfer(tab, "South", "North", "25000")
  expect shown(tab, ".effect p")
    == ["North then has 125 000 fish of 1 200 g.", "South then has 25 000 fish of 2 000 g."]
  expect shown(tab, "dialog .muted")[0].starts_with("South has 50 000 fish today.")
  tab.click("Save transfer")
  expect shown(tab, "th.pen small") == ["125 000 fish", "25 000 fish", "No fish"]
  expect figures(tab, 0, "feed", 1) == ["1500"] and figures(tab, 1, "feed", 1) == ["500"]
}

test "a transfer needs two pens, whole fish, and enough of them" {
  tab = open_small_farm()
  fill_transfer(tab, "South", "South", "10")
  tab.click("Save transfer")
  expect tab.is_visible("Choose two different pens.")
  tab.type("To", "Spare")
  tab.type("Number of fish", "10.5")
  tab.click("Save transfer")
  tab.type("Number of fish", "50001")
  tab.click("Save transfer")
  expect shown(tab, "dialog .danger")
    == ["South would have 50 000 fish on Mon 1 Mar, so 50 001 can't leave it."]
  tab.click("Cancel")
  expect tab.is_disabled("Undo")
}

test "an earlier transfer can't take fish that were lost later" {
  tab = open_farm(small_farm(today - 3))
  enter(tab, cell(1, "losses", 0), "7")
  fill_transfer(tab, "South", "Spare", "50000")
  tab.type("Date", "2027-02-27")
  tab.click("Save transfer")
  expect shown(tab, "dialog .danger")
    == ["South would have 0 fish on Mon 1 Mar, so 7 can't leave it."]
}

test "a stocking takes spaces between thousands, and no comma in its weight" {
  tab = open_small_farm()
  add(tab, "Stocking")
  tab.type("Number of fish", "120 000")
  tab.type("Average weight (g)", "12,500")
  tab.click("Save stocking")
  expect shown(tab, "dialog .danger") == ["The average weight is in whole grams, from 1 to 20 000."]
  expect tab.is_disabled("Undo")
  tab.type("Average weight (g)", "1 500")
  tab.click("Save stocking")
  expect shown(tab, "th.pen small")[2] == "120 000 fish"
  expect figures(tab, 2, "feed", 1) == ["1800"]
  expect driver.has_class(tab, cell(2, "feed", 0), "pellet-mm9")
}
