import test_tabs { BrowserTab, css }
import ../driver {
  cell, click_slowly, figures, go_to, has_class, open_example, open_small_farm, press_each,
  save_as_another_tab, saved_farm, shown, table_cell,
}

with test_tabs

fn open_table() -> BrowserTab {
  tab = open_small_farm()
  go_to(tab, "Farm")
  tab
}

fn retype(tab: BrowserTab, text: Str, keys: Str) {
  tab.click(css(".feeding-table td", text: text))
  press_each(tab, keys)
}

test "the grid shows each rate under its own temperature" {
  tab = open_table()
  expect shown(tab, ".feeding-table th")[3..].join("|")
    == "2 °C|4 °C|6 °C|8 °C|10 °C|12 °C|14 °C|16 °C|18 °C"
  expect shown(tab, ".feeding-table tbody td")[..12].join("|")
    == "0|6 mm|1.00|0.20|0.40|0.60|0.80|1.00|1.20|1.40|1.60|1.80"
}

test "a changed rate and a changed weight both reach the sheet" {
  tab = open_table()
  retype(tab, "1.25", "right right right right right 2 enter")
  retype(tab, "1.25", "left left 1 0 0 5 enter")
  go_to(tab, "Sheet")
  expect figures(tab, 0, "feed", 2) == ["1000", "2020"]
  expect has_class(tab, cell(0, "feed", 1), "pellet-mm9")
}

test "the table can't be left with a gap, or a conversion of zero" {
  tab = open_table()
  retype(tab, "0", "5 0 enter")
  expect tab.is_visible("The table has to start at 0 g, and no two rows can have the same weight.")
  retype(tab, "1.25", "0 enter escape")
  expect tab.is_disabled("Undo")
}

test "rows are added and removed at the end" {
  tab = open_table()
  tab.click("Add a row")
  expect tab.count(css(".feeding-table .pellet")) == 3
  tab.click("Remove the last row")
  tab.click("Remove the last row")
  expect tab.count(css(".feeding-table .pellet")) == 1 and tab.is_disabled("Remove the last row")
}

test "a supplier's figures are pasted with their decimal commas" {
  tab = open_table()
  tab.click(css(".feeding-table td", text: "1.25"))
  tab.paste(css(".feeding-table [role='grid']"), "1,30\t0,25\t0,45\t0,65\t0,85\t1,15")
  expect shown(tab, ".feeding-table tbody td")[12..].join("|")
    == "1030|9 mm|1.30|0.25|0.45|0.65|0.85|1.15|1.20|1.40|1.60|1.80"
  go_to(tab, "Sheet")
  expect figures(tab, 1, "feed", 2) == ["1150", "1160"]
  expect figures(tab, 1, "weight", 2) == ["2000", "2018"]
}

test "a row's weight takes a space between thousands, and no comma" {
  tab = open_table()
  retype(tab, "1030", "1 , 0 5 0 enter")
  expect tab.has_text(css(".feeding-table"), "whole grams, from 0 to 20 000")
  expect tab.is_disabled("Undo")
  press_each(tab, "escape 1 space 0 5 0 enter")
  expect saved_farm(tab)?.table.bands.last()?.from_grams == 1050
}

test "a size is pasted with either decimal mark, and is offered and copied with a point" {
  tab = open_table()
  tab.click(css(".feeding-table td", text: "1030"))
  tab.paste(css(".feeding-table [role='grid']"), "1 050\t{each("4,5", "4.5")} mm")
  expect saved_farm(tab)?.table.bands.last()?.pellet == :mm4_5
  tab.click(css(".feeding-table td", text: "4.5 mm"))
  press_each(tab, "ctrl+c enter")
  expect tab.copied()?.contains("4.5 mm") == true
  expect tab.count(css(".feeding-table option")) == 5
  tab.type(css(".feeding-table select"), "12 mm")
  tab.press("enter")
  expect saved_farm(tab)?.table.bands.last()?.pellet == :mm12
}

fn open_example_table(width: Int = 1440, height: Int = 900) -> BrowserTab {
  tab = open_example(width: width, height: height)
  go_to(tab, "Farm")
  tab
}

const grid_target = css(".feeding-table [role='grid']")

test "a click picks its own row, though the table reaches below the window" {
  set_time_limit(2m)
  (width, height) = each((1366, 768), (1440, 900))
  tab = open_example_table(width: width, height: height)
  tab.hover(table_cell(1, 2))
  click_slowly(tab)
  if each(false, true) { tab.paste(grid_target, "0,95") } else { press_each(tab, "0 , 9 5 enter") }

  var expected = feeding.standard.bands
  expected[1].fcr = 0.95
  expect saved_farm(tab)?.table.bands == expected
}

// The first `columns` cells of each row, with bars between them.
fn rows_shown(tab: BrowserTab, columns: Size) -> List<Text> {
  shown(tab, ".feeding-table tbody td").chunks(12).map(row => row[..columns].join("|"))
}

test "the figures that follow a new row's weight go into that row" {
  set_time_limit(2m)
  tab = open_example_table()
  tab.click("Add a row")
  tab.click(table_cell(14, 0))
  press_each(tab, "7 5 0 tab right 1 , 0 2 tab 0 , 2 0 tab 0 , 4 1 tab 0 , 6 3 tab")
  tab.reload()
  go_to(tab, "Farm")
  expect rows_shown(tab, 1)[4..7] == ["600", "750", "900"]
  expect rows_shown(tab, 6)[5] == "750|12 mm|1.02|0.20|0.41|0.63"
  expect rows_shown(tab, 6)[14] == "5500|12 mm|1.40|0.09|0.18|0.27"
}

test "weights that are typed down the column each keep their row" {
  set_time_limit(2m)
  tab = open_example_table()
  tab.click(table_cell(1, 0))
  press_each(tab, "3 0 0 enter 5 0 0 enter 1 0 0 0 enter")
  go_to(tab, "Sheet")
  go_to(tab, "Farm")
  rows = rows_shown(tab, 3)
  expect rows.size == 14
  expect rows[..7] == [
    "0|3 mm|0.85", "300|3 mm|0.88", "500|4.5 mm|0.92", "600|6 mm|1.00", "900|6 mm|1.04",
    "1000|4.5 mm|0.96", "1200|6 mm|1.08",
  ]
}

test "leaving the table from an open cell saves it and sorts the rows, and the cursor keeps its row" {
  set_time_limit(2m)
  tab = open_example_table()
  tab.click(table_cell(1, 0))
  press_each(tab, "5 0 0")
  tab.click(each("Name of pen 1", css(".feeding-table h2")))
  expect rows_shown(tab, 1)[..5] == ["0", "250", "400", "500", "600"]
  tab.press_in(grid_target, "right")
  press_each(tab, "right 2 enter")
  expect rows_shown(tab, 3)[1..4] == ["250|4.5 mm|0.92", "400|4.5 mm|0.96", "500|3 mm|2.00"]
}

test "a figure that follows a new weight keeps what another tab has changed in the table" {
  tab = open_table()
  tab.click("Add a row")
  retype(tab, "1530", "5 0 0 tab right")
  var theirs = saved_farm(tab) else panic("the saved farm can be read")
  theirs.table.bands[0].fcr = 0.9
  save_as_another_tab(tab, theirs)
  tab.click(table_cell(1, 2))
  press_each(tab, "2 enter")
  expect rows_shown(tab, 3) == ["0|6 mm|0.90", "500|9 mm|2.00", "1030|9 mm|1.25"]
}

test "a drag selects just the block that it crosses" {
  tab = open_example_table(width: 1366, height: 768)
  tab.drag(table_cell(1, 2), table_cell(3, 4))
  expect tab.count(css(".feeding-table td[aria-selected='true']")) == 9
}
