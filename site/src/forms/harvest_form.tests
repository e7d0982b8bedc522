import test_tabs { BrowserTab, css }
import ../driver {
  cell, download_backup, enter, explained, figures, go_to, harvest_rows, harvest_south, has_class,
  in_logbook, lane_label, open_farm, open_small_farm, order_of_9_mm, saved_farm, send_form, shown,
  south_count, today,
}
import ../rules/farm { Farm }
import ../rules/files
import ../rules/fixtures { plan_for, small_farm }

with test_tabs

test "harvested fish aren't lost, and no feed is ordered for them" {
  tab = open_small_farm()
  expect lane_label(tab, 1) == "Empty Fri 5 Mar" and order_of_9_mm(tab) == "35.7 t"
  harvest_south(tab, "50 001")
  expect shown(tab, "dialog .danger")
    == ["South would have 50 000 fish on Mon 1 Mar, so 50 001 can't leave it."]
  tab.type("Number of fish", "20 000")
  tab.click("Save harvest")
  expect south_count(tab) == "30 000 fish"
  expect ["weight", "losses", "feed"].flat_map(row => figures(tab, 1, row, 1))
    == ["2000", "", "600"]
  expect lane_label(tab, 1) == "Empty Sun 7 Mar" and order_of_9_mm(tab) == "26.6 t"
  expect explained(tab, cell(1, "losses", 0))
    == "50 000 fish of 2 000 g stocked in South. 20 000 fish harvested from South. 30 000 fish are left in the pen."
}

test "a corrected harvest can take what the day's losses leave, and no more" {
  tab = open_small_farm()
  harvest_south(tab, "20 000")
  enter(tab, cell(1, "losses", 0), "10")
  in_logbook(tab, "Change", "harvested from South")
  tab.type("Number of fish", "50 000")
  tab.click("Save harvest")
  expect shown(tab, "dialog .danger")
    == ["South would have 49 990 fish on Mon 1 Mar, so 50 000 can't leave it."]
  tab.type("Number of fish", "49 990")
  tab.click("Save harvest")
  go_to(tab, "Sheet")
  expect south_count(tab) == "No fish"
}

test "a harvest keeps its weight when it's opened again, and can be deleted and brought back" {
  tab = open_small_farm()
  harvest_south(tab, "300", grams: "2 150")
  in_logbook(tab, "Change", "harvested from South")
  expect tab.value("Average weight (g)") == "2150"
  tab.click("Cancel")
  expect shown(tab, ".logbook td.wrap").has("300 fish of 2 150 g harvested from South")
  in_logbook(tab, "Delete", "harvested from South")
  expect saved_farm(tab) == small_farm(today)
  tab.click("Undo")
  expect saved_farm(tab)?.harvests
    == [Harvest { id: 1, day: today, pen: 1, count: 300, weighed: 2150 }]
}

// How South's feed looks on each of these days: "f" if it's marked, "p" in a plan's fast, or "-".
fn fasts(tab: BrowserTab, from: Int, through: Int) -> Text {
  List
    .filled_by(through - from + 1, i => {
      feed = cell(1, "feed", from + i)
      if has_class(tab, feed, "fasting") { return "f" }
      if has_class(tab, feed, "planned_fast") { "p" } else { "-" }
    })
    .join("")
}

test "a plan is moved, moved back, missed and then completed, and its fast so far stays" {
  set_time_limit(3m)
  planned = Farm { ..small_farm(today), plans: [plan_for(today + 7)] }
  tab = open_farm(planned)

  // It's Saturday 6 March, and the days that are looked at begin with Wednesday the 3rd.
  test_tabs.wait(24h * 5)
  in_logbook(tab, "Change", "Plan to")
  tab.type("Date", "2027-03-12")
  tab.click("Save plan")
  go_to(tab, "Sheet")
  expect fasts(tab, -3, 7) == "-ff--ppppp-" and figures(tab, 1, "feed", 2) == ["1024", "1032"]
  tab.click("Undo")
  expect saved_farm(tab) == planned

  // It's Tuesday the 9th. North lacks its feed for eight days, and South for only three.
  test_tabs.wait(24h * 3)
  expect south_count(tab) == "50 000 fish" and figures(tab, 1, "feed", 1) == ["1024"]
  tab.click("Earlier days")
  expect fasts(tab, -6, 0) == "-ppppp-"
  expect shown(tab, ".notices p")[0].starts_with("11 feed figures are missing")
  expect shown(tab, ".notices p")[1]
    == "The plan to harvest all the fish from South, Mon 8 Mar. Its day has passed, so it isn't counted."

  tab.click("Record it")
  expect ["Pen", "Date", "Number of fish"].map(field => tab.value(field))
    == ["1", "2027-03-08", "50000"]
  tab.type("Average weight (g)", "2050")
  tab.click("Save harvest")
  expect south_count(tab) == "No fish" and saved_farm(tab)?.plans.size == 0
  expect fasts(tab, -6, 0) == "-ffff--"
  expect harvest_rows(tab) == ["8 Mar 2027|South|Done|50 000|2 048 g|2 050 g|102.5 t|1.21|1.21"]
}

test "a plan that's due offers the fish that it would take, and stays if the harvest is refused" {
  var farm = Farm {
    ..small_farm(today),
    plans: [plan_for(today, count: 20_000), plan_for(today, id: 2)],
  }

  tab = open_farm(farm)
  tab.click(css(".notices li:nth-child(2) button"))
  expect tab.value("Number of fish") == "30000"
  tab.type("Number of fish", "50 001")
  tab.click("Save harvest")
  expect saved_farm(tab) == farm
  tab.type("Number of fish", "29 000")
  tab.click("Save harvest")
  farm.plans.truncate(1)
  farm.harvests = [Harvest { id: 1, day: today, pen: 1, count: 29_000 }]
  expect saved_farm(tab) == farm
}

test "a new harvest's id follows the highest, and plans have ids of their own" {
  tab = open_small_farm()
  for fish in ["100", "200", "300"] { harvest_south(tab, fish) }
  in_logbook(tab, "Delete", "200 fish harvested")
  harvest_south(tab, "400")
  send_form(tab, :plan, [("Pen", "South"), ("Date", "2027-03-08")])
  go_to(tab, "Sheet")
  expect south_count(tab) == "49 200 fish"

  backup = files.read_backup(download_backup(tab).utf8_lossy()) else panic("a backup can be read")
  expect backup.harvests.map(it => (Int(it.count), it.id)) == [(100, 1), (300, 3), (400, 4)]
  expect backup.plans.map(it => it.id) == [1]
}
