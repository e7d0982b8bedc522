import test_tabs { css }
import ../driver { cell, enter, figures, open_farm, saved_farm, today }
import ../rules/farm { Farm, Harvest }
import ../rules/fixtures { plan_for, small_farm }

with test_tabs

fn busy_farm() -> Farm {
  Farm {
    ..small_farm(today),
    harvests: [
      Harvest { id: 1, day: today, pen: 1, count: 100 },
      Harvest { id: 2, day: today, pen: 1, count: 200 },
    ],
    plans: [plan_for(today, count: 300), plan_for(today + 7, id: 2)],
  }
}

test "each harvest and plan is marked on its day, and a click opens it" {
  tab = open_farm(busy_farm())
  tab.click(each("All rows", "Feed only"))
  expect tab.count(css("#pens .mark")) == 4
  expect tab.count(css("[data-pen='1'] [data-ahead='0'] .mark:not(.planned)")) == 2
  expect tab.count(css("[data-pen='1'] [data-ahead='7'] .mark.planned")) == 1
  for (mark, button, fish) in [
    ("100 fish harvested from South", "Save harvest", "100"),
    ("200 fish harvested from South", "Save harvest", "200"),
    ("Plan to harvest 300 fish from South", "Save plan", "300"),
    ("Plan to harvest all the fish from South", "Save plan", ""),
  ] {
    tab.click(mark)
    expect tab.value("Number of fish") == fish
    tab.click(button)
    expect saved_farm(tab) == busy_farm()
  }
}

test "a marked cell can still be typed in" {
  tab = open_farm(Farm { ..small_farm(today), plans: [plan_for(today)] })
  expect not tab.overflows_horizontally(cell(1, "feed", 0))
  enter(tab, cell(1, "feed", 0), "900")
  expect figures(tab, 1, "feed", 1) == ["900"]
}

test "a pen that a plan empties doesn't change its pellet size" {
  tab = open_farm(busy_farm())
  expect [0, 1].map(pen => tab.count(css("[data-pen='{pen}'] .new-size"))) == [1, 0]
}
