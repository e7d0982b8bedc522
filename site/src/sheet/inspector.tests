import test_tabs
import ../driver { cell, enter, explained, has_class, open_farm, open_small_farm, shown, today }
import ../rules/farm { Entry, Movement }
import ../rules/fixtures { fed, small_farm }

with test_tabs

test "a ration is shown with its working" {
  tab = open_small_farm()
  expect explained(tab, cell(0, "feed", 3))
    == "100 000 fish × 1 030 g × 1.00 % at 10.0 °C = 1 030 kg of 9 mm"
  expect shown(tab, ".inspector strong") == ["North, Thu 4 Mar"]
  expect shown(tab, ".new-size") == ["9 mm"]
}

test "a sample says how efficiently the feed became growth" {
  var farm = small_farm(today - 1)
  farm.pens[0].set_entry(today - 1, fed(1000, :mm6))
  tab = open_farm(farm)
  enter(tab, cell(0, "weight", 0), "1008")
  result = "Weighed at 1 008 g, against an estimate of 1 010 g. Each kilogram of growth took 1.25 kg of feed."
  expect shown(tab, ".toast")[0].contains(result)
  expect explained(tab, cell(0, "weight", 0)) == result
}

test "a transfer is marked and described in both pens" {
  var farm = small_farm(today - 1)
  farm.movements.push(Movement { id: 3, day: today, origin: :pen(0), to: 2, count: 30_000 })
  tab = open_farm(farm)
  expect [0, 1, 2].map(pen => has_class(tab, cell(pen, "losses", 0), "moved"))
    == [true, false, true]
  expect explained(tab, cell(0, "losses", 0))
    == "30 000 fish moved from North to Spare. 70 000 fish are left in the pen."
}

test "the pellet that was really fed can be corrected, and retyping the amount keeps it" {
  tab = open_small_farm()
  enter(tab, cell(0, "feed", 0), "900")
  tab.click(cell(0, "feed", 0))
  tab.type("Pellet that was fed", "4.5 mm")
  enter(tab, cell(0, "feed", 0), "950")
  expect has_class(tab, cell(0, "feed", 0), "pellet-mm4_5")
}

test "recorded, missing and estimated figures each say what they are" {
  var farm = small_farm(today - 1)
  farm.pens[0].set_entry(today - 1, Entry { ..fed(750, :mm6), temperature: 8.0 })
  tab = open_farm(farm)
  expect explained(tab, cell(0, "feed", -1))
    == "Fed 750 kg. At 8.0 °C the table gives 800 kg of 6 mm."
  expect explained(tab, cell(1, "feed", -1))
    == "No feed is recorded, so the table's 1 000 kg of 9 mm is assumed."
  expect explained(tab, cell(0, "temperature", 2))
    == "Estimated from 8.0 °C on 28 Feb, and the season's normal."
  expect explained(tab, cell(1, "weight", 1))
    == "Estimated from the feed, for 101.6 t of fish in all."
}

test "a 0 has no size to correct, and its day shows the table's" {
  var farm = small_farm(today)
  farm.pens[0].set_entry(today, fed(0, :mm3))
  farm.pens[1].set_entry(today, fed(1, :mm3))
  tab = open_farm(farm)
  expect shown(tab, "th.pen .pellet") == ["6 mm", "3 mm"]
  for pen in [0, 1] {
    tab.click(cell(pen, "feed", 0))
    expect tab.is_visible("Pellet that was fed") == (pen == 1)
  }
}

test "a normal, a reading, an empty pen and a sample with no growth each say what they are" {
  tab = open_farm(small_farm(today - 1))
  water = cell(0, "temperature", 0)
  expect explained(tab, water) == "This is the season's normal, until the pen has a reading."
  enter(tab, water, "8")
  expect explained(tab, water) == "Measured at 8.0 °C."
  expect explained(tab, cell(2, "feed", 0)) == "There are no fish in this pen."
  enter(tab, cell(0, "weight", 0), "990")
  expect explained(tab, cell(0, "weight", 0))
    == "Weighed at 990 g, against an estimate of 1 010 g. The feed made no growth."
}
