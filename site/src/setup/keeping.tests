import test_tabs { css, role }
import ../driver { open_blank, open_small_farm, shown }

with test_tabs

test "a backup brings back what was cleared" {
  tab = open_small_farm()
  tab.click(role(:tab, "Farm"))
  tab.click("Download a backup")
  tab.click("Export as CSV")
  expect tab.downloads().map(file => file.name)
    == ["feed-sheet-2027-03-01.json", "feed-sheet-2027-03-01.csv"]
  tab.click("Clear all records")
  tab.click("Clear")
  tab.click(role(:tab, "Sheet"))
  expect shown(tab, "th.pen small") == ["No fish", "No fish", "No fish"]

  tab.click(role(:tab, "Farm"))
  tab.add_file("farm.json", "application/json", tab.downloads()[0].body)
  tab.type("Restore a backup", "farm.json")
  tab.click("Restore")
  tab.click(role(:tab, "Sheet"))
  expect shown(tab, "th.pen small") == ["100 000 fish", "50 000 fish", "No fish"]
}

test "a file that isn't a backup changes nothing" {
  tab = open_small_farm()
  tab.click(role(:tab, "Farm"))
  tab.add_file("notes.json", "application/json", "[1, 2]".bytes)
  tab.type("Restore a backup", "notes.json")
  expect tab.is_visible("That file isn't a feed sheet's backup, or it's damaged.")
  expect tab.is_disabled("Undo")
}

test "the example gives way to an empty farm, which says what to do first" {
  tab = open_blank()
  tab.visit("/")
  tab.click("Start my own")
  tab.click("Clear")
  expect shown(tab, ".notices button") == ["Stock a pen", "Enter level"]
  tab.click("Stock a pen")
  tab.type("Number of fish", "1000")
  tab.type("Average weight (g)", "100")
  tab.click("Save stocking")
  expect shown(tab, ".notices button") == ["Enter level"]
  expect shown(tab, "th.pen small")[0] == "1 000 fish"
}

test "saved records that can't be read are reported, and not passed off as the example" {
  tab = open_blank()
  tab.store(:local, "farm", "\{broken")
  tab.visit("/")
  expect tab.has_text(css(".notices"), "The saved records couldn't be read")
}
