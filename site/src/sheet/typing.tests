import test_tabs { BrowserTab, css, open_tab }
import ../driver {
  cell, enter, figures, has_class, open_blank, open_farm, open_small_farm, press_each,
  save_as_another_tab, saved_farm, shown, today,
}
import ../rules/fixtures { small_farm }

with test_tabs

test "the daily round is typed straight down, past the weights" {
  tab = open_small_farm()
  tab.click(cell(0, "feed", 0))
  press_each(tab, "5 0 0 enter 2 0 enter 8 , 5 enter 9 0 0 enter")
  expect figures(tab, 0, "feed", 2) == ["500", "854"]
  expect figures(tab, 0, "weight", 2) == ["1000", "1005"]
  expect figures(tab, 0, "temperature", 1) == ["8.5"]
  expect figures(tab, 1, "feed", 1) == ["900"]
  expect shown(tab, "th.pen small")[0] == "99 980 fish"
  tab.reload()
  expect figures(tab, 0, "losses", 1) == ["20"]
}

test "a sample resets the weight, and the pellet with it, but not the feed that's recorded" {
  tab = open_small_farm()
  enter(tab, cell(0, "feed", 0), "1000")
  enter(tab, cell(0, "weight", 0), "1200")
  expect figures(tab, 0, "weight", 2) == ["1200", "1208"]
  expect figures(tab, 0, "feed", 2) == ["1000", "1208"]
  expect has_class(tab, cell(0, "feed", 0), "pellet-mm6")
  expect has_class(tab, cell(0, "feed", 1), "pellet-mm9")
}

test "a refused figure stays in its field to be corrected" {
  tab = open_small_farm()
  enter(tab, cell(1, "losses", 0), "50001")
  expect shown(tab, ".toast")[0].contains("South would have 50 000 fish on Mon 1 Mar")
  expect tab.value(css(".editor")) == "50001"
  press_each(tab, "escape")
  expect figures(tab, 1, "losses", 1) == [""]
  expect tab.is_disabled("Undo")
}

test "tomorrow takes no figures, and an empty pen takes no feed" {
  tab = open_small_farm()
  enter(tab, cell(0, "feed", 1), "700")
  expect tab.is_visible("Tue 2 Mar hasn't come yet, so nothing can be recorded for it.")
  enter(tab, cell(2, "feed", 0), "700")
  expect tab.is_visible("Spare would have no fish to feed on Mon 1 Mar.")
  expect tab.is_disabled("Undo")
}

test "opening a projected cell and leaving it records nothing" {
  tab = open_small_farm()
  tab.click(cell(0, "feed", 0))
  press_each(tab, "enter enter")
  expect has_class(tab, cell(0, "feed", 0), "projected") and tab.is_disabled("Undo")
}

test "a click elsewhere keeps what was typed, in the cell that it was typed in" {
  tab = open_small_farm()
  tab.click(cell(0, "feed", 0))
  press_each(tab, "7 7")
  tab.click(cell(1, "feed", 0))
  expect figures(tab, 0, "feed", 1) == ["77"] and figures(tab, 1, "feed", 1) == ["1000"]
}

test "Delete clears a block, and Undo brings it back in one step" {
  tab = open_small_farm()
  tab.click(cell(0, "feed", 0))
  press_each(tab, "5 enter 6 enter 7 enter up up up shift+up delete")
  expect figures(tab, 0, "feed", 1) == ["700"]
  expect figures(tab, 0, "losses", 1) == [""]
  tab.click("Undo")
  expect figures(tab, 0, "feed", 1) == ["5"] and figures(tab, 0, "losses", 1) == ["6"]
  tab.press("ctrl+shift+z")
  expect figures(tab, 0, "losses", 1) == [""]
}

test "the arrows turn the sheet at its edge" {
  tab = open_small_farm()
  tab.click(cell(0, "feed", 0))
  press_each(tab, "end right")
  expect shown(tab, ".turner h2") == ["26 Feb – 18 Mar 2027"]
  expect has_class(tab, cell(0, "feed", 17), "current")
}

test "two tabs keep each other's figures, and neither can undo the other's" {
  first = open_small_farm()
  second = open_tab("/")
  first.click(cell(0, "losses", 0))
  press_each(first, "4 enter 9")
  enter(second, cell(1, "losses", 0), "12")
  expect first.is_disabled("Undo")
  first.press("enter")
  expect figures(second, 0, "losses", 1) == ["4"] and figures(first, 1, "losses", 1) == ["12"]
  expect figures(second, 0, "temperature", 1) == ["9.0"]
}

test "a finger selects with one tap and types with a second" {
  tab = open_blank()
  tab.add_touch_screen()
  tab.visit("/")
  tab.tap(cell(1, "losses", 0))
  expect tab.count(css(".editor")) == 0
  tab.tap(cell(1, "losses", 0))
  expect tab.is_focused("Pen 2, Losses, Mon 1 Mar")
}

test "a figure that begins with its decimal mark keeps it" {
  tab = open_small_farm()
  tab.click(cell(0, "temperature", 0))
  press_each(tab, "{each(",", ".")} 5 enter")
  expect figures(tab, 0, "temperature", 1) == ["0.5"]
}

test "on a tablet, a tap on the cell under an open one saves that, and picks the one that's tapped" {
  set_time_limit(2m)
  (width, height) = each((1024, 768), (820, 1180))
  tab = open_farm(small_farm(today - 10), width: width, height: height, has_touch: true)
  for (measure, keys) in [("feed", "6 4 0"), ("losses", "1 2"), ("temperature", "9 , 5 enter")] {
    for _ in 0..2 { tab.tap(cell(0, measure, 0)) }
    press_each(tab, keys)
  }

  expect tab.texts(css("#pens .recorded")) == ["640", "12", "9.5"]
  expect shown(tab, "th.pen small")[0] == "99 988 fish"
}

fn open_and_paste(text: Str) -> BrowserTab {
  tab = open_small_farm()
  tab.double_click(cell(0, "feed", 0))
  tab.paste(css(".editor"), text)
  tab
}

test "a column that's pasted into an open cell goes down the sheet, as one step for Undo" {
  tab = open_and_paste("980\n12\n")
  expect tab.texts(css("#pens .recorded")) == ["980", "12"]
  expect shown(tab, "th.pen small")[0] == "99 988 fish"
  expect figures(tab, 0, "weight", 2) == ["1000", "1010"]
  expect shown(tab, ".orders li strong")[0] == "Covered"
  tab.press("ctrl+z")
  expect tab.count(css("#pens .recorded")) == 0 and tab.is_disabled("Undo")
}

test "a pasted column isn't one number, even if it would look like one" {
  tab = open_and_paste("9\r\n120\r\n")
  expect tab.texts(css("#pens .recorded")) == ["9", "120"]
}

test "one cell that's pasted goes into the open cell" {
  tab = open_and_paste("1 250\n")
  expect tab.count(css("#pens .recorded")) == 0
  tab.press("enter")
  expect tab.texts(css("#pens .recorded")) == ["1250"]
}

test "a pasted row replaces what was being typed, in the open cell's day, even after midnight" {
  tab = open_small_farm()
  tab.press_in(css("#pens"), "7")
  test_tabs.wait(24h)
  tab.paste(css(".editor"), "980\t990")
  expect [-1, 0].flat_map(ahead => tab.texts(cell(0, "feed", ahead))) == ["980", "990"]
  expect tab.is_focused(css("#pens")) and tab.count(css(".toast")) == 0
}

test "cells that are pasted into an open one are refused once its pen is another" {
  tab = open_small_farm()
  tab.double_click(cell(0, "feed", 0))
  var theirs = small_farm(today)
  theirs.pens[0].name = "East"
  save_as_another_tab(tab, theirs)
  tab.paste(css(".editor"), "980\n12")
  expect tab.is_visible("Another tab has changed the pens, so the paste wasn't recorded.")
  expect saved_farm(tab) == theirs
}
