// Every field that takes a number is given the same texts, and has to read them in the same way.
import test_tabs { BrowserTab, css }
import ./driver {
  cell, change_setting, enter, go_to, open_small_farm, paste_on, put_in, save_as_another_tab,
  saved_farm, send_form, today,
}
import ./rules/farm { Farm }
import ./rules/fixtures { small_farm }
import ./rules/units { Hundredths }

with test_tabs

type WholeField =
  | feed
  | pasted_feed
  | losses
  | sample
  | stocked_fish
  | stocked_grams
  | moved_fish
  | moved_grams
  | harvested_fish
  | harvested_grams
  | planned_fish
  | delivery
  | level
  | capacity
  | row_weight
  | pasted_row_weight

type DecimalField = water | pasted_water | normal | fcr | rate | pasted_rate

// The columns count from 1, and it's the second row that's changed.
fn change_table(tab: BrowserTab, column: Int, text: Str, is_pasted: Bool) {
  go_to(tab, "Farm")
  tab.click(css(".feeding-table td", text: "1030"))
  for _ in 1..column { tab.press("right") }
  if is_pasted {
    tab.paste(css(".feeding-table [role='grid']"), text)
  } else {
    tab.press("enter")
    put_in(tab, css(".feeding-table input"), text)
    tab.press("enter")
  }
}

fn WholeField.give(self, tab: BrowserTab, text: Str) {
  (fish, grams, kg) = ("Number of fish", "Average weight (g)", "Amount (kg)")
  match self {
    :feed => enter(tab, cell(0, "feed", 0), text)
    :pasted_feed => paste_on(tab, cell(0, "feed", 0), text)
    :losses => enter(tab, cell(0, "losses", 0), text)
    :sample => enter(tab, cell(0, "weight", 0), text)
    :stocked_fish => send_form(tab, :stocking, [(fish, text), (grams, "100")])
    :stocked_grams => send_form(tab, :stocking, [(fish, "100"), (grams, text)])
    :moved_fish => send_form(tab, :transfer, [(fish, text)])
    :moved_grams => send_form(tab, :transfer, [(fish, "100"), (grams, text)])
    :harvested_fish => send_form(tab, :harvest, [(fish, text)])
    :harvested_grams => send_form(tab, :harvest, [(fish, "100"), (grams, text)])
    :planned_fish => send_form(tab, :plan, [(fish, text)])
    :delivery => send_form(tab, :delivery, [(kg, text)])
    :level => send_form(tab, :level, [(kg, text)])
    :capacity => {
      go_to(tab, "Farm")
      change_setting(tab, "Capacity of Aft", text)
    }
    :row_weight | :pasted_row_weight => change_table(tab, 1, text, self != :row_weight)
  }
}

fn WholeField.found_in(self, farm: Farm) -> Int? {
  (entry, movement) = (farm.pens[0].entry(today), try farm.movements.last())
  match self {
    :feed | :pasted_feed => Int(try entry.meal?.kg)
    :losses => Int(try entry.losses)
    :sample => Int(try entry.sample)
    :stocked_fish | :moved_fish => Int(movement.count)
    :stocked_grams => if movement.origin is :stocked(grams) { Int(grams) } else { none }
    :moved_grams => Int(try movement.weighed)
    :harvested_fish => Int(try farm.harvests.first()?.count)
    :harvested_grams => Int(try farm.harvests.first()?.weighed)
    :planned_fish => Int(try farm.plans.first()?.count)
    :delivery => Int(try farm.silos[0].deliveries.first()?.kg)
    :level => Int(try farm.silos[0].soundings.get(today)?.kg)
    :capacity => Int(farm.silos[2].capacity)
    :row_weight | :pasted_row_weight => Int(farm.table.bands[1].from_grams)
  }
}

fn DecimalField.give(self, tab: BrowserTab, text: Str) {
  match self {
    :water => enter(tab, cell(0, "temperature", 0), text)
    :pasted_water => paste_on(tab, cell(0, "temperature", 0), text)
    :normal => {
      go_to(tab, "Farm")
      change_setting(tab, "March", text)
    }
    :fcr => change_table(tab, 3, text, false)
    :rate | :pasted_rate => change_table(tab, 4, text, self != :rate)
  }
}

fn DecimalField.found_in(self, farm: Farm) -> Hundredths? {
  match self {
    :water | :pasted_water =>
      Hundredths.units(10 * (try farm.pens[0].entry(today).temperature).units)
    :normal => Hundredths.units(10 * farm.normals.months[2].units)
    :fcr => Hundredths.units(farm.table.bands[1].fcr.units)
    :rate | :pasted_rate => Hundredths.units(farm.table.bands[1].rates[0].units)
  }
}

// Returns what has been saved, and opens the small farm afresh.
fn take_saved(tab: BrowserTab) -> Farm {
  farm = saved_farm(tab) else panic("the saved farm can be read")
  save_as_another_tab(tab, small_farm(today))
  tab.reload()
  farm
}

test "every field for whole numbers takes spaces between thousands, and refuses a decimal mark" {
  set_time_limit(10m)
  field = each(WholeField.all)
  tab = open_small_farm()
  for text in ["1 250", "1\u{a0}250", "1\u{202f}250", " 1\u{2009}250 "] {
    field.give(tab, text)
    expect field.found_in(take_saved(tab)) == 1250
  }

  for text in ["1,250", "1.250", "1250,0", "12 50", "2 000 001"] {
    field.give(tab, text)
    expect tab.screen().contains("whole")
    expect take_saved(tab) == small_farm(today)
  }
}

test "a pasted column goes down the grid or is refused, and no field reads it as one number" {
  set_time_limit(10m)
  field = each(WholeField.all)
  tab = open_small_farm()
  field.give(tab, "1\n250\n")
  is_refused = tab.texts(css(".toast, .grid-news")).any(text => not text.is_empty())
  found = field.found_in(take_saved(tab))
  expect found == 1 or (is_refused and found != 1250)
}

test "every field for decimals takes a comma or a point as the mark, and never between thousands" {
  set_time_limit(10m)
  field = each(DecimalField.all)
  tab = open_small_farm()
  for text in ["1,5", "1.5", "1,500", " 1,5\u{a0}"] {
    field.give(tab, text)
    expect field.found_in(take_saved(tab)) == 1.5
  }

  for text in ["1,555", "0.001,5", "30,1"] {
    field.give(tab, text)
    expect tab.screen().contains("decimal")
    expect take_saved(tab) == small_farm(today)
  }
}

test "figures with a space between them are refused, unless it sets thousands apart" {
  set_time_limit(2m)
  tab = open_small_farm()
  for (field, text) in [
    (WholeField.feed, "980 12"),
    (:losses, "12 15 9"),
    (:moved_fish, "200 00"),
  ] {
    field.give(tab, text)
    expect take_saved(tab) == small_farm(today)
  }

  for text in ["20 000", "20000"] {
    WholeField.moved_fish.give(tab, text)
    expect WholeField.moved_fish.found_in(take_saved(tab)) == 20_000
  }
}
