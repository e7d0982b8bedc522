import test_tabs { BrowserTab, css }
import ../driver {
  cell, enter, figures, has_class, levels, open_farm, open_small_farm, paste_on, press_each,
  saved_farm, saved_meal, send_form, today, transfer_fields,
}
import ../rules/farm { Entry, Meal }
import ../rules/fixtures { fed, plan_for, small_farm }
import ../rules/ledger
import ../rules/units { Pellet }

with test_tabs

test "cells are copied to a spreadsheet and pasted from one" {
  tab = open_farm(small_farm(today - 1))
  paste_on(tab, cell(0, "feed", -1), "900\t950\n3\t4\n9,5\t9,0\n")
  expect tab.texts(css("#pens .recorded")) == ["900", "950", "3", "4", "9.5", "9.0"]
  press_each(tab, "shift+right shift+down ctrl+c")
  expect tab.copied()?.trim() == "900\t950\r\n3\t4"
}

test "a paste with one bad cell changes nothing" {
  tab = open_small_farm()
  paste_on(tab, cell(0, "feed", 0), "900\n2.5")
  expect tab.is_visible("Losses are a whole number of fish.")
  expect tab.count(css("#pens .recorded")) == 0
}

test "a paste that runs past the last row changes nothing" {
  tab = open_small_farm()
  paste_on(tab, cell(2, "temperature", 0), "9\n1\n2")
  expect tab.is_visible("That has more cells than there's room for, so nothing was pasted.")
  expect saved_farm(tab) == small_farm(today)
}

test "a block that's copied and pasted back invents no weighing, reading or feed" {
  tab = open_farm(small_farm(today - 3))
  tab.drag(cell(0, "feed", -2), cell(0, "weight", -1))
  tab.press("ctrl+c")
  tab.paste(css("#pens"), tab.copied() else panic("the block was copied"))
  expect tab.texts(css("#pens .recorded")) == []
}

test "pasting with no text on the clipboard, as when it has a picture, clears nothing" {
  tab = open_small_farm()
  enter(tab, cell(0, "feed", 0), "640")
  paste_on(tab, cell(0, "feed", 0), "")
  expect figures(tab, 0, "feed", 1) == ["640"]
}

// North has every figure recorded for two days. South has none, apart from its losses.
fn half_recorded() -> Farm {
  var farm = small_farm(today - 2)
  for day in today - 2..today {
    farm.pens[0].set_entry(day, Entry {
      ..fed(900, :mm6),
      losses: 3,
      temperature: 9.0,
      sample: 990,
    })

    farm.pens[1].set_entry(day, Entry { losses: 3 })
  }

  farm
}

test "only a recorded figure is pasted as one, whether over blanks or over records" {
  set_time_limit(2m)
  (first, last) = each(("feed", "weight"), ("feed", "feed"), ("temperature", "weight"))
  (from, to) = each((0, 0), (1, 1), (1, 0))
  tab = open_farm(half_recorded())
  tab.drag(cell(from, first, -2), cell(from, last, -1))
  tab.press("ctrl+c")
  tab.click(cell(to, first, -2))
  for text in [tab.copied() else panic("the block was copied"), ""] {
    tab.paste(css("#pens"), text)
    expect tab.count(css(".toast")) == 0 and saved_farm(tab) == half_recorded()
  }
}

test "estimates and projected rations are marked when they're copied" {
  tab = open_farm(small_farm(today - 1))
  tab.drag(cell(0, "feed", -1), cell(0, "weight", 1))
  tab.press("ctrl+c")
  expect clipboard_text.read(tab.copied() else "").map(row => row.join("|"))
    == ["~1000|~1010|~1020", "||", "~10.0|~10.0|~10.0", "~1000|~1010|~1020"]
}

test "feed that's pasted with a sample has the size for the fish that were weighed" {
  tab = open_farm(small_farm(today - 2))
  paste_on(tab, cell(0, "feed", -2), "1000\t1200\t1200\n\t\t\n\t\t\n\t1200\t\n")
  expect [-2, -1, 0].map(ahead => has_class(tab, cell(0, "feed", ahead), "pellet-mm9"))
    == [false, true, true]
  expect levels(tab, 0, 1) == ["4.0"]
}

type Kg = Int where 0 <= it <= 4000

// North changes size once it has eaten 3 t, which may be sooner or later than was projected.
fn paste_and_type(amounts: [Kg; 5]) {
  var start = small_farm(today - 4)
  start.pens[0].set_entry(today - 3, fed(10, :mm4_5))

  var typed = copy start
  for i, kg in amounts {
    day: Day = today - 4 + i
    shown = ledger.run(typed, day, day).on(day)[0]
    entry = entries.typed(typed.pens[0].entry(day), :feed, "{kg}", shown, day, today)
    typed.pens[0].set_entry(day, entry)
  }

  tab = open_farm(start)
  paste_on(tab, cell(0, "feed", -4), amounts.map(kg => "{kg}").join("\t"))
  expect saved_farm(tab) == typed
}

test "pasted feed is recorded as if it were typed a day at a time" (amounts: [Kg; 5]) {
  paste_and_type(amounts)
}

test "fish that are pasted no feed don't grow into the next size" { paste_and_type([0; 5]) }

fn copy_from(tab: BrowserTab, target: Str) -> Text {
  tab.click(target)
  tab.press("ctrl+c")
  tab.copied() else panic("the cell was copied")
}

test "a copied ration neither replaces recorded feed nor becomes it, but a plain number does" {
  var farm = small_farm(today)
  farm.pens[0].set_entry(today, fed(640, :mm6))
  tab = open_small_farm()
  enter(tab, cell(0, "feed", 0), "640")
  tomorrows = copy_from(tab, cell(0, "feed", 1))
  paste_on(tab, cell(0, "feed", 0), tomorrows)
  expect figures(tab, 0, "feed", 1) == ["640"] and saved_farm(tab) == farm
  expect clipboard_text.read(tomorrows) == [["~1006"]]

  souths = copy_from(tab, cell(1, "feed", 0))
  expect clipboard_text.read(souths) == [["~1000"]]
  for pen in [0, 1] {
    paste_on(tab, cell(pen, "feed", 0), souths)
    expect saved_farm(tab) == farm
  }

  paste_on(tab, cell(0, "feed", 0), "700")
  farm.pens[0].set_entry(today, fed(700, :mm6))
  expect saved_farm(tab) == farm
}

test "no projection of today or later changes a record or a blank, wherever it's pasted" {
  set_time_limit(2m)
  measure = each("feed", "temperature", "weight")
  tab = open_farm(half_recorded())
  for ahead in [0, 1] {
    text = copy_from(tab, cell(0, measure, ahead))
    tab.drag(cell(0, "feed", -1), cell(1, "weight", 0))
    tab.paste(css("#pens"), text)
    expect tab.count(css(".toast")) == 0 and saved_farm(tab) == half_recorded()
  }
}

test "tomorrow's fasting column, pasted on today, leaves today's feed and losses" {
  tab = open_small_farm()
  enter(tab, cell(0, "feed", 0), "640")
  enter(tab, cell(0, "losses", 0), "33")
  tab.click(cell(0, "feed", 1))
  press_each(tab, "f shift+down shift+down shift+down ctrl+c")
  column = tab.copied() else panic("the column was copied")
  expect clipboard_text.read(column) == [["fast"], [""], ["~10.0"], ["~1006"]]
  paste_on(tab, cell(0, "feed", 0), column)
  expect saved_farm(tab)?.pens.first()?.entry(today) == Entry { ..fed(640, :mm6), losses: 33 }
  expect tab.count(css(".toast")) == 0
}

test "a plan's fast is copied as a projection, and only a plain fast marks a day" {
  planned = Farm { ..small_farm(today), plans: [plan_for(today + 7)] }
  tab = open_farm(planned)
  text = copy_from(tab, cell(1, "feed", 3))
  expect clipboard_text.read(text) == [["~fast"]]
  paste_on(tab, cell(0, "feed", 2), text)
  expect saved_farm(tab) == planned
  paste_on(tab, cell(0, "feed", 2), "fast")
  expect has_class(tab, cell(0, "feed", 2), "fasting")
}

test "feed that's pasted over an empty pen's zeros has the size for the fish that have come" {
  tab = open_farm(small_farm(today - 10))
  for ahead in -2..=0 { enter(tab, cell(2, "feed", ahead), "0") }
  fields = transfer_fields("South", "Spare", "20 000", grams: "2300")
  send_form(tab, :transfer, fields + [("Date", "2027-02-27")])
  paste_on(tab, cell(2, "feed", -2), "460\t464\t467")
  for (ahead, kg) in [(-2, 460), (-1, 464), (0, 467)] {
    expect saved_meal(tab, 2, ahead) == Meal { kg, pellet: :mm9 }
  }
}

// What a day has before the paste. Its size is one that the table never gives.
type Earlier = blank | zero | some_feed

fn paste_and_check_sizes(days: [(Earlier, Kg); 4]) {
  var start = small_farm(today - 4)
  for i, (earlier, _) in days {
    if earlier == :blank { continue }
    start.pens[0].set_entry(today - 4 + i, fed(if earlier == :zero { 0 } else { 10 }, :mm3))
  }

  start.pens[0].set_entry(today, fed(0, :mm3))
  tab = open_farm(start)
  paste_on(tab, cell(0, "feed", -4), days.map(it => "{it.1}").join("\t"))
  north = saved_farm(tab)?.pens.first() else panic("the saved farm can be read")
  expect north.entry(today) == start.pens[0].entry(today)

  // After 2950 kg, North's fish are 1030 g to the nearest gram, and get 9 mm.
  for i, (earlier, kg) in days {
    by_table: Pellet = if days[..i].sum(it => it.1) >= 2950 { :mm9 } else { :mm6 }
    pellet: Pellet = if earlier == :some_feed { :mm3 } else { by_table }
    if kg > 0 { expect north.entry(today - 4 + i) == fed(kg, pellet) }
  }
}

test "pasted feed has the table's size for the fish, unless it replaces real feed" (
  days: [(Earlier, Kg); 4],
) {
  paste_and_check_sizes(days)
}

test "feed that's pasted over a 0 has the table's size on either side of a change" {
  paste_and_check_sizes([(:some_feed, 2949), (:zero, 1), (:zero, 1), (:blank, 1)])
}
