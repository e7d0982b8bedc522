import test_tabs { BrowserTab, css }
import ../driver {
  cell, clear_and_restore, enter, go_to, harvest_rows, harvest_south, open_example, open_farm,
  open_small_farm, shown, today,
}
import ../rules/farm { Entry, Farm, Harvest, Plan }
import ../rules/fixtures { fed, plan_for, small_farm }

with test_tabs

fn open_growth(farm: Farm) -> BrowserTab {
  tab = open_farm(farm)
  go_to(tab, "Growth")
  tab
}

test "each pen has its fish, weight and next pellet size" {
  var farm = small_farm(today)
  farm.pens[1].set_entry(today, Entry { losses: 500 })
  tab = open_growth(farm)
  expect shown(tab, ".pens-today hgroup p") == ["149 500 fish, weighing 199.0 t in all"]
  expect shown(tab, ".pens-today tbody td").chunks(7).map(row => row.join("|")) == [
    "North|100 000|1 000 g|100.0 t|0|6 mm|9 mm from Thu 4 Mar",
    "South|49 500|2 000 g|99.0 t|500|9 mm|None in 180 days",
    "Spare|0||0.0 t|0||",
  ]
  expect tab.is_visible("No samples yet. Type one in a pen's Weight row on the sheet.")
}

test "a weighing shows the feed, the growth and both conversion ratios" {
  var farm = small_farm(today - 2)
  farm.pens[0].set_entry(today - 2, Entry { ..fed(2000, :mm6), losses: 500 })
  farm.pens[0].set_entry(today, Entry { sample: 1025 })
  tab = open_growth(farm)

  // 99 500 fish gained 25 g each on 2 000 kg and an assumed 1 015 kg, and 500 kg of fish died.
  expect shown(tab, ".weighings tbody td").join("|")
    == "1 Mar 2027|North|1 025 g|1 030 g|2|3.0 t (1.0 t assumed)|2.5 t|1.21|1.00|1.52"
  expect tab.count(css(".weighings .badge.warning")) == 1
}

test "the chart draws each pen's weights, its samples and the pellet sizes" {
  // The fish fast throughout, so the chart is 2 000 g high, and its 121 days are 878 wide.
  var farm = small_farm(today - 1)
  for day in today - 1..=today + 120 {
    for pen in 0..2 { farm.pens[pen].set_entry(day, Entry { is_fasting: true }) }
  }

  farm.pens[0].set_entry(today, Entry { sample: 1500, is_fasting: true })
  tab = open_growth(farm)
  expect tab.attribute(css(".pen-line[data-pen='0'] .so-far"), "d") == "M52.0 170.0L59.3 95.0"
  expect tab.attribute(css(".pen-line[data-pen='1'] .ahead"), "d")?.ends_with("L930.0 20.0") == true
  expect tab.attribute(css(".pen-line[data-pen='2'] .ahead"), "d") == ""
  expect tab.attribute(css(".chart circle"), "cy")?.to_float() == 95.0
  expect shown(tab, ".chart .name") == ["South 2 000 g", "North 1 500 g"]
  expect tab.attribute(css(".zone.pellet-mm6 rect"), "y")?.to_float() == 165.5
}

test "the week's losses are today's and those of the six days before" {
  var farm = small_farm(today - 7)
  for (ago, losses) in [(7, 100), (6, 20), (0, 3)] {
    farm.pens[0].set_entry(today - ago, Entry { losses })
  }

  expect shown(open_growth(farm), ".pens-today tbody td")[4] == "23"
}

test "the example's next sizes are shown whole" {
  tab = open_example(width: each(1440, 1100, 800))
  go_to(tab, "Growth")
  expect tab.is_visible("9 mm from Mon 17 May")
  expect not tab.overflows_horizontally(css(".pens-today td"))
}

test "a harvest with no weight goes by its estimate, and has no FCR" {
  tab = open_small_farm()
  harvest_south(tab, "20 000")
  expect harvest_rows(tab) == ["1 Mar 2027|South|Done|20 000|2 000 g|–|40.0 t|–|–"]
  expect shown(tab, ".harvests hgroup p") == ["Done: 20 000 fish, 40.0 t", "Planned: 0 fish, 0.0 t"]
  expect shown(tab, ".pens-today tbody td")[7..12].join("|") == "South|30 000|2 000 g|60.0 t|0"
}

test "the slaughterhouse's weight gives its fish both FCRs, and leaves those that stay alone" {
  var farm = small_farm(today - 10)
  farm.pens[1].set_entry(today - 5, Entry { losses: 500 })
  tab = open_farm(farm)
  if each(true, false) {
    harvest_south(tab, "20 000", grams: "2150")
    expect harvest_rows(tab) == ["1 Mar 2027|South|Done|20 000|2 166 g|2 150 g|43.0 t|1.38|1.61"]
    expect shown(tab, ".harvests hgroup p")[0] == "Done: 20 000 fish, 43.0 t"
    expect shown(tab, ".pens-today tbody td")[7..10].join("|") == "South|29 500|2 166 g"
  }

  go_to(tab, "Sheet")
  enter(tab, cell(1, "weight", 0), "2180")
  go_to(tab, "Growth")
  sample = shown(tab, ".weighings tbody td")
  expect sample[7] == "1.15" and sample[9] == "1.30"
}

test "a pen that a plan empties has no next size, a line that ends, and no harvest in the CSV" {
  tab = open_growth(Farm { ..small_farm(today), plans: [plan_for(today + 7)] })
  expect shown(tab, ".pens-today tbody td")[7..14].join("|")
    == "South|50 000|2 000 g|100.0 t|0|9 mm|None before harvest"

  // The 8th is 7 of the chart's 120 days from its left edge.
  path = tab.attribute(css(".pen-line[data-pen='1'] .ahead"), "d") else ""
  expect path.cut_last('L').1?.starts_with("103.2 ") == true
  expect shown(tab, ".chart .name")[1] == "South"

  go_to(tab, "Farm")
  tab.click("Export as CSV")
  expect tab.downloads()[0]
    .text()
    .replace("\"", "")
    .trim()
    .ends_with("South,50000,2000,,,1000,9,,,,")
}

test "plans are listed with the fish that they take, also after a reload or a restore" {
  var farm = small_farm(today)
  farm.plans = [plan_for(today + 7, count: 30_000), plan_for(today + 9, count: 20_000, id: 2)]
  farm.pens[1].set_entry(today, Entry { losses: 100 })
  rows: List<Text> = [
    "10 Mar 2027|South|Planned|19 900|2 048 g|–|40.8 t|–|–",
    "8 Mar 2027|South|Planned|30 000|2 048 g|–|61.5 t|–|–",
  ]
  tab = open_farm(farm)
  expect harvest_rows(tab) == rows

  clear_and_restore(tab)
  tab.reload()
  expect harvest_rows(tab) == rows
  expect shown(tab, ".harvests hgroup p")
    == ["Done: 0 fish, 0.0 t", "Planned: 49 900 fish, 102.2 t"]
}

test "done and planned are totalled apart, and a plan whose day has passed is in neither" {
  var farm = small_farm(today - 1)
  farm.harvests = [Harvest { id: 1, day: today, pen: 1, count: 1000, weighed: 2500 }]
  farm.plans = [plan_for(today - 1, count: 300), plan_for(today, count: 7000, id: 2)]
  tab = open_farm(farm)
  expect harvest_rows(tab)[2] == "28 Feb 2027|South|Not counted|0|–|–|0.0 t|–|–"
  expect shown(tab, ".harvests hgroup p")
    == ["Done: 1 000 fish, 2.5 t", "Planned: 7 000 fish, 14.0 t"]
}

test "pens whose lines end together are named one just under the other" {
  var farm = small_farm(today)
  farm.movements[0].origin = :stocked(1990)
  farm.plans = [plan_for(today + 1), Plan { ..plan_for(today, id: 2), pen: 0 }]
  tab = open_growth(farm)
  heights =
    ["North", "South"].map(name => tab.attribute(css(".chart .name", text: name), "y")?.to_float())
  expect heights == [21.5 + 4.0, 21.5 + 19.0]
}

test "the harvests come before the long list of weighings" {
  expect shown(open_growth(small_farm(today)), ".growth-screen h2")
    == ["Average weight", "Pens today", "Harvests", "Sample weighings"]
}
