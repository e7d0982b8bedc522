import test_tabs { BrowserTab, css }
import ../driver {
  cell, clear_and_restore, enter, explained, figures, fill_form, go_to, has_class, in_logbook,
  lane_label, open_farm, open_small_farm, saved_farm, send_form, shown, today, transfer_fields,
}
import ../rules/fixtures { graded, small_farm }

with test_tabs

// Leaves the sheet showing.
fn change_weight(tab: BrowserTab, record: Str, grams: Str) {
  in_logbook(tab, "Change", record)
  tab.type("Average weight (g)", grams)
  tab.click(css("dialog .primary"))
  go_to(tab, "Sheet")
}

// Today's figure for North, South and Spare.
fn of_each_pen(tab: BrowserTab, measure: Str) -> List<Text> {
  List.filled_by(3, pen => figures(tab, pen, measure, 1)[0])
}

// Each pen's fish, weight, pellet and next size, as Growth has them.
fn pens_today(tab: BrowserTab) -> List<Text> {
  go_to(tab, "Growth")
  shown(tab, ".pens-today tbody td").chunks(7).map(row => "{row[1]}|{row[2]}|{row[5]}|{row[6]}")
}

test "stocking fills the empty pen, which is then fed" {
  tab = open_small_farm()
  send_form(tab, :stocking, [("Number of fish", "120000"), ("Average weight (g)", "150")])
  expect shown(tab, "th.pen small")[2] == "120 000 fish"
  expect figures(tab, 2, "feed", 1) == ["180"]
}

test "a transfer keeps the fish and their weight, and mixes the averages" {
  tab = open_small_farm()
  fill_form(tab, :transfer, transfer_fields("South", "North", "25000"))
  expect shown(tab, ".effect p")
    == ["North then has 125 000 fish of 1 200 g.", "South then has 25 000 fish of 2 000 g."]
  expect shown(tab, "dialog .muted")[0].starts_with("South has 50 000 fish today.")
  tab.click("Save transfer")
  expect shown(tab, "th.pen small") == ["125 000 fish", "25 000 fish", "No fish"]
  expect figures(tab, 0, "feed", 1) == ["1500"] and figures(tab, 1, "feed", 1) == ["500"]
}

test "a transfer needs two pens, whole fish, and enough of them" {
  tab = open_small_farm()
  send_form(tab, :transfer, transfer_fields("South", "South", "10"))
  expect tab.is_visible("Choose two different pens.")
  tab.type("To", "Spare")
  tab.type("Number of fish", "10.5")
  tab.click("Save transfer")
  tab.type("Number of fish", "50001")
  tab.click("Save transfer")
  expect shown(tab, "dialog .danger")
    == ["South would have 50 000 fish on Mon 1 Mar, so 50 001 can't leave it."]
  tab.click("Cancel")
  expect tab.is_disabled("Undo")
}

test "an earlier transfer can't take fish that were lost later" {
  tab = open_farm(small_farm(today - 3))
  enter(tab, cell(1, "losses", 0), "7")
  fill_form(tab, :transfer, transfer_fields("South", "Spare", "50000"))
  tab.type("Date", "2027-02-27")
  tab.click("Save transfer")
  expect shown(tab, "dialog .danger")
    == ["South would have 0 fish on Mon 1 Mar, so 7 can't leave it."]
}

test "a stocking takes spaces between thousands, and no comma in its weight" {
  tab = open_small_farm()
  send_form(tab, :stocking, [("Number of fish", "120 000"), ("Average weight (g)", "12,500")])
  expect shown(tab, "dialog .danger") == ["The average weight is in whole grams, from 1 to 20 000."]
  expect tab.is_disabled("Undo")
  tab.type("Average weight (g)", "1 500")
  tab.click("Save stocking")
  expect shown(tab, "th.pen small")[2] == "120 000 fish"
  expect figures(tab, 2, "feed", 1) == ["1800"]
  expect has_class(tab, cell(2, "feed", 0), "pellet-mm9")
}

test "graded fish arrive at their own weight, which isn't a sample, and rations and plans follow" {
  tab = open_small_farm()
  fill_form(tab, :transfer, transfer_fields("South", "Spare", "20 000", grams: "2 300"))
  expect shown(tab, ".effect p")
    == ["South then has 30 000 fish of 1 800 g.", "Spare then has 20 000 fish of 2 300 g."]
  tab.click("Save transfer")
  expect figures(tab, 1, "feed", 2) == ["540", "544"]
    and figures(tab, 2, "feed", 2) == ["460", "464"]
  expect explained(tab, cell(2, "losses", 0))
    == "20 000 fish of 2 300 g moved from South to Spare. 20 000 fish are left in the pen."
  go_to(tab, "Logbook")
  expect shown(tab, ".logbook td.wrap").has("20 000 fish of 2 300 g moved from South to Spare")
  go_to(tab, "Growth")
  expect tab.is_visible("No samples yet. Type one in a pen's Weight row on the sheet.")
  fill_form(tab, :plan, [("Pen", "Spare"), ("Date", "2027-03-08")])
  expect shown(tab, ".effect p") == ["20 000 fish of 2 356 g, 47.1 t, fasting from Thu 4 Mar."]
}

test "pellet sizes, empty dates and orders follow a transfer's weight" {
  tab = open_small_farm()
  send_form(tab, :transfer, transfer_fields("North", "Spare", "40 000", grams: "1150"))
  expect of_each_pen(tab, "feed") == ["540", "1000", "460"]
  expect lane_label(tab, 0) == "Empty Tue 9 Mar"
  expect shown(tab, ".orders li strong") == ["3.1 t", "30.7 t"]
  expect pens_today(tab)[0] == "60 000|900 g|6 mm|9 mm from Mon 15 Mar"
  expect pens_today(tab)[2] == "40 000|1 150 g|9 mm|None in 180 days"

  change_weight(tab, "moved", "")
  expect of_each_pen(tab, "weight") == ["1000", "2000", "1000"]
  expect shown(tab, "th.pen .pellet") == ["6 mm", "9 mm", "6 mm"]
  expect shown(tab, ".orders li strong") == ["Covered", "35.7 t"]
}

test "the small fish can go too, and join those that are there" {
  tab = open_small_farm()
  send_form(tab, :transfer, transfer_fields("South", "North", "10 000", grams: "1220"))
  expect of_each_pen(tab, "feed") == ["1122", "878", ""]
  expect pens_today(tab)[..2]
    == ["110 000|1 020 g|6 mm|9 mm from Tue 2 Mar", "40 000|2 195 g|9 mm|None in 180 days"]
}

test "a day's transfers go in the order entered, with a weight or without" {
  (is_graded_first, north, south) = each((true, "1073", "1800"), (false, "1091", "1700"))
  tab = open_small_farm()
  if is_graded_first {
    send_form(tab, :transfer, transfer_fields("South", "Spare", "20 000", grams: "2300"))
  }

  send_form(tab, :transfer, transfer_fields("South", "North", "10 000"))
  if not is_graded_first {
    send_form(tab, :transfer, transfer_fields("South", "Spare", "20 000", grams: "2300"))
  }

  expect shown(tab, "th.pen small") == ["110 000 fish", "20 000 fish", "20 000 fish"]
  expect of_each_pen(tab, "weight") == [north, south, "2300"]
}

test "the next samples count a transfer's weight as no growth in either pen" {
  tab = open_farm(small_farm(today - 10))
  fill_form(tab, :transfer, transfer_fields("South", "Spare", "20 000", grams: "2400"))
  tab.type("Date", "2027-02-24")
  tab.click("Save transfer")
  enter(tab, cell(1, "weight", 0), "1950")
  enter(tab, cell(2, "weight", 0), "2490")
  tab.click("Earlier days")
  expect shown(tab, "[data-pen='1'].line-weight [data-ahead='-5']") == ["1869"]
  go_to(tab, "Growth")
  expect shown(tab, ".weighings tbody td").chunks(10).map(row => "{row[1..5].join("|")}|{row[7]}")
    == ["South|1 950 g|1 945 g|10|1.21", "Spare|2 490 g|2 498 g|10|1.31"]
}

test "a transfer's weight is changed, cleared and added in the Logbook, and Undo brings it back" {
  tab = open_small_farm()
  send_form(tab, :transfer, transfer_fields("South", "Spare", "20 000", grams: "2 300"))
  in_logbook(tab, "Change", "moved")
  expect tab.value("Average weight (g)") == "2300"
  for text in ["0", "20 001", "2300,5"] {
    tab.type("Average weight (g)", text)
    tab.click("Save transfer")
    expect shown(tab, "dialog .danger")
      == ["The average weight is in whole grams, from 1 to 20 000."]
    expect saved_farm(tab)?.movements.last() == graded(today, 20_000, 2300)
  }

  tab.click("Cancel")
  change_weight(tab, "moved", "2150")
  expect of_each_pen(tab, "weight") == ["1000", "1900", "2150"]
  change_weight(tab, "moved", "")
  expect of_each_pen(tab, "weight") == ["1000", "2000", "2000"]
  change_weight(tab, "20\u{202f}000 fish moved from South to Spare", "2600")
  expect of_each_pen(tab, "weight") == ["1000", "1600", "2600"]
  tab.click("Undo")
  expect of_each_pen(tab, "weight") == ["1000", "2000", "2000"]
  for _ in 0..2 { tab.click("Undo") }
  expect of_each_pen(tab, "weight") == ["1000", "1800", "2300"]
}

test "moved fish keep their weight through an earlier correction, a reload and a restore" {
  tab = open_small_farm()
  send_form(tab, :transfer, transfer_fields("South", "Spare", "20 000", grams: "2300"))
  change_weight(tab, "stocked in South", "2100")
  then = each("nothing", "reload", "restore")
  if then == "reload" { tab.reload() }
  if then == "restore" {
    clear_and_restore(tab)
    go_to(tab, "Sheet")
  }

  expect of_each_pen(tab, "weight") == ["1000", "1967", "2300"]
  expect figures(tab, 1, "feed", 1) == ["590"]
}

test "another tab shows a transfer's new weight, and its open form can't save the old one over it" {
  first = open_small_farm()
  send_form(first, :transfer, transfer_fields("South", "Spare", "20 000", grams: "2300"))
  second = test_tabs.open_tab("/")
  in_logbook(second, "Change", "moved")
  second.type("Number of fish", "10 000")
  change_weight(first, "moved", "2150")
  second.click("Save transfer")
  expect shown(second, "dialog .danger")
    == ["Another tab has changed this record. Close this, and open it again."]
  second.click("Cancel")
  go_to(second, "Sheet")
  expect of_each_pen(second, "weight") == ["1000", "1900", "2150"]
  expect saved_farm(second)?.movements.last() == graded(today, 20_000, 2150)
}

test "a weight that the pen can't give is saved but not used, and the form and the records say so" {
  (count, south, why) = each(
    ("45 000", "2000", "South can't spare that weight, so they"),
    ("50 000", "", "No fish stay in South, so the moved fish"),
  )
  trouble = "{why} count at its average, 2 000 g"
  record = "{count} fish of 2 300 g moved from South to Spare. {trouble}"
  tab = open_small_farm()
  fill_form(tab, :transfer, transfer_fields("South", "Spare", count, grams: "2300"))
  expect shown(tab, ".effect.warning p")[1..]
    == ["Spare then has {count} fish of 2 000 g.", "{trouble}."]
  tab.click("Save transfer")
  expect of_each_pen(tab, "weight") == ["1000", south, "2000"]
  expect explained(tab, cell(2, "losses", 0)) == "{record}. {count} fish are left in the pen."
  in_logbook(tab, "Change", "moved")
  expect shown(tab, ".logbook td.wrap").has(record)
  expect tab.value("Average weight (g)") == "2300" and tab.count(css(".effect.warning")) == 1
}

test "a pen can be emptied by two graded transfers that add up to its weight" {
  tab = open_small_farm()
  send_form(tab, :transfer, transfer_fields("South", "Spare", "20 000", grams: "2300"))
  fill_form(tab, :transfer, transfer_fields("South", "North", "30 000", grams: "1800"))
  expect shown(tab, ".effect:not(.warning) p")
    == ["North then has 130 000 fish of 1 185 g.", "South is then empty."]
}

test "a preview warns of its own transfer's weight, and not of another's" {
  tab = open_small_farm()
  send_form(tab, :transfer, transfer_fields("South", "Spare", "45 000", grams: "2300"))
  fill_form(tab, :transfer, transfer_fields("North", "Spare", "5000"))
  expect shown(tab, ".effect:not(.warning) p")
    == ["North then has 95 000 fish of 1 000 g.", "Spare then has 50 000 fish of 1 900 g."]
  tab.click("Save transfer")
  in_logbook(tab, "Change", "moved from South")
  expect shown(tab, ".effect.warning p").last()
    == "South can't spare that weight, so they count at its average, 2 000 g."
}
