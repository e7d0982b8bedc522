import test_tabs { BrowserTab, css, wait }
import ./driver {
  cell, figures, fill_form, go_to, has_class, lane_label, open_example, open_farm, open_small_farm,
  press_each, shown, today, transfer_fields,
}
import ./rules/farm { Entry, Farm, Harvest, Movement, Pen, Plan }
import ./rules/files
import ./rules/fixtures { fed, small_farm }
import ./rules/layout
import ./rules/silo { Delivery }

with test_tabs

test "a first visit shows the example farm" {
  tab = open_example()
  expect shown(tab, "th.pen strong") == ["Pen 1", "Pen 2", "Pen 3", "Pen 4", "Pen 5"]
}

// The first four steps of the example in README.md.
fn start_own_farm(tab: BrowserTab) {
  for button in ["Start my own", "Clear", "Stock a pen"] { tab.click(button) }
  tab.type("Number of fish", "100 000")
  tab.type("Average weight (g)", "1000")
  tab.click("Save stocking")

  tab.click("Enter level")
  tab.type("Pellet", "6 mm")
  tab.type("Amount (kg)", "10 000")
  tab.click("Save level")

  tab.click(cell(0, "feed", 0))
  press_each(tab, "9 5 0 enter 2 0 enter 9 , 5 enter")
}

test "the README's example goes from an empty farm to an order that's covered" {
  tab = open_example()
  start_own_farm(tab)
  expect shown(tab, "th.pen small")[0] == "99 980 fish"
  expect figures(tab, 0, "weight", 2)[1] == "1009" and figures(tab, 0, "feed", 2)[1] == "928"
  expect lane_label(tab, 0) == "Empty Thu 11 Mar"
  expect shown(tab, ".orders li :is(.pellet, strong)") == ["6 mm", "9.8 t"]

  tab.click("Book 6 mm")
  expect ["Silo", "Date", "Amount (kg)"].map(field => tab.value(field))
    == ["0", "2027-03-11", "9800"]
  tab.click("Save delivery")
  expect shown(tab, ".orders li strong") == ["Covered"]
}

test "the sheet projects each pen's rations and weights" {
  tab = open_small_farm()
  expect figures(tab, 0, "feed", 5) == ["1000", "1010", "1020", "1030", "1039"]
  expect figures(tab, 1, "weight", 3) == ["2000", "2016", "2032"]
  expect figures(tab, 1, "temperature", 2) == ["10.0", "10.0"]
  expect figures(tab, 2, "feed", 2) == ["", ""]
  expect shown(tab, "th.pen small") == ["100 000 fish", "50 000 fish", "No fish"]
  expect has_class(tab, cell(0, "feed", 2), "pellet-mm6")
  expect has_class(tab, cell(0, "feed", 3), "pellet-mm9")
}

test "a ration is marked from the day that its size runs short" {
  tab = open_small_farm()
  expect not has_class(tab, cell(1, "feed", 3), "short")
  expect has_class(tab, cell(1, "feed", 4), "short")
}

test "recorded, missing and projected feed look different" {
  var farm = small_farm(today - 2)
  farm.pens[0].set_entry(today - 2, fed(950, :mm6))
  tab = open_farm(farm)
  expect has_class(tab, cell(0, "feed", -2), "recorded")
  expect has_class(tab, cell(0, "feed", -1), "missing")
  expect has_class(tab, cell(0, "feed", 0), "projected")
}

test "the sheet turns by a week, and moves on at midnight" {
  tab = open_small_farm()
  expect shown(tab, ".turner h2") == ["25 Feb – 17 Mar 2027"]
  tab.click("Later days")
  expect shown(tab, ".turner h2") == ["4 Mar – 24 Mar 2027"]
  tab.click("Go to today")
  wait(24h)
  expect shown(tab, ".turner h2") == ["26 Feb – 18 Mar 2027"]
}

test "every screen fits a phone" {
  tab = open_example(width: 360, height: 740)
  for name in ["Sheet", "Growth", "Logbook", "Farm"] {
    go_to(tab, name)
    expect not tab.overflows_horizontally(css("html"))
  }
}

test "clicking and typing at random never breaks the page" {
  set_time_limit(5m)
  tab = open_small_farm()
  tab.run_random_steps(150)
  expect files.read_backup(tab.stored(:local, "farm") else "") is not none
}

// Twelve pens and eight silos, with every figure recorded for 18 months.
fn full_cycle() -> Farm {
  var farm = Farm { ..small_farm(today), pens: [Pen { name: "Pen 1" }], movements: [], silos: [] }
  for _ in 1..12 { layout.add_pen(edit farm) }
  for _ in 0..8 { layout.add_silo(edit farm) }
  for to in 0..12 {
    farm.movements.push(Movement {
      id: to + 1,
      day: today - 550,
      origin: :stocked(100),
      to,
      count: 190_000,
    })

    for day in today - 550..today {
      farm.pens[to].set_entry(day, Entry { ..fed(1400, :mm9), losses: 20, temperature: 9.5 })
    }
  }

  for week in 0..78 {
    for i, edit silo in farm.silos {
      day = today - 550 + week * 7
      silo.deliveries.push(Delivery {
        id: 1 + week * 8 + i,
        day,
        pellet: :mm9,
        kg: 15_000,
        has_arrived: true,
      })
    }
  }

  farm.silos[0].deliveries.push(Delivery { id: 999, day: today + 2, pellet: :mm9, kg: 5000 })
  farm
}

test "a large farm at the end of its cycle can still be worked on" {
  set_time_limit(3m)
  tab = open_farm(full_cycle())
  expect shown(tab, "th.pen small")[11] == "179 000 fish"
  tab.click(cell(11, "losses", 0))
  tab.press("7")
  expect tab.count(css(".editor")) == 1
  tab.press("enter")
  expect shown(tab, "th.pen small")[11] == "178 993 fish"
  tab.press("left")
  expect has_class(tab, cell(11, "temperature", -1), "current")
}

test "under Feed only, twelve pens and the first silo's lane fit a window of 1440 by 900" {
  set_time_limit(3m)
  tab = open_farm(full_cycle())
  tab.click("Feed only")
  expect shown(tab, "th.pen small").size == 12 and shown(tab, "th.pen .pellet").size == 12
  lane = tab.bounding_box(css(".lane[data-silo='0']"))
  expect lane.y + lane.height <= 900.0 and tab.bounding_box(css(".masthead")).y == 0.0
}

test "a large farm with many harvests and plans can still be worked on, and fits a phone" {
  set_time_limit(5m)
  var farm = full_cycle()
  farm.harvests = List.filled_by(120, i => Harvest {
    id: i + 1,
    day: today - i,
    pen: i % 12,
    count: 10_000,
    weighed: 20_000,
  })

  farm.plans = List.filled_by(60, i => Plan {
    id: i + 1,
    day: today + 3 * i,
    pen: i % 12,
    count: 10_000,
    degree_days: 200,
  })

  tab = open_farm(farm)
  fill_form(tab, :plan, [("Date", "2027-08-28"), ("Number of fish", "2 000 000")])
  expect shown(tab, ".effect p")[1]
    == "It asks for too many, and takes the 29 000 that will be left."
  tab.click("Save plan")
  tab.resize(360, 740)
  for name in ["Sheet", "Logbook", "Growth"] {
    go_to(tab, name)
    expect not tab.overflows_horizontally(css("html"))
  }

  totals = shown(tab, ".harvests hgroup p")
  expect totals[0] == "Done: 1 200 000 fish, 24 000.0 t"
  expect totals[1].starts_with("Planned: 629 000 fish")
}

test "a large farm with many graded transfers, and the most extreme one, can still be worked on" {
  set_time_limit(5m)
  var farm = full_cycle()
  for i in 0..240 {
    farm.movements.push(Movement {
      id: 13 + i,
      day: today - 480 + 2 * i,
      origin: :pen(i % 12),
      to: (i + 1) % 12,
      count: 20_000,
      weighed: if i % 10 == 0 { 20_000 } else { 1000 },
    })
  }

  // One fish stays, and has nearly all of the 40 000 t that were stocked.
  layout.add_pen(edit farm)
  farm.movements.push(Movement {
    id: 300,
    day: today,
    origin: :stocked(20_000),
    to: 12,
    count: 2_000_000,
  })

  tab = open_farm(farm)
  fill_form(tab, :transfer, transfer_fields("Pen 13", "Pen 1", "1 999 999", grams: "1"))
  expect shown(tab, ".effect p")[1] == "Pen 13 then has 1 fish of 39 998 000 001 g."
  tab.click("Save transfer")
  expect shown(tab, "th.pen small")[0] == "2 178 999 fish"
  expect tab.has_text(css(".notices"), "can't spare that weight")
  tab.resize(360, 740)
  for name in ["Sheet", "Logbook", "Growth"] {
    go_to(tab, name)
    expect not tab.overflows_horizontally(css("html"))
  }

  expect shown(tab, ".pens-today tbody td").chunks(7).last()?.get(3) == "39 998.0 t"
}
