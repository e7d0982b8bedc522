import test_tabs { BrowserTab, css }
import ../driver {
  cell, enter, explained, figures, fill_form, go_to, in_logbook, lane_label, open_small_farm,
  order_of_9_mm, saved_farm, shown, south_count, today,
}
import ../rules/fixtures { small_farm }

with test_tabs

// Returns what the form previewed.
fn change_fast(tab: BrowserTab, degree_days: Str) -> List<Text> {
  in_logbook(tab, "Change", "Plan to")
  tab.type("Fast (degree-days)", degree_days)
  previewed = shown(tab, ".effect p")
  tab.click("Save plan")
  go_to(tab, "Sheet")
  previewed
}

test "a plan fasts its pen and then empties it, and the silos and orders follow" {
  tab = open_small_farm()
  fill_form(tab, :plan, [("Pen", "South"), ("Date", "2027-03-08")])
  expect tab.value("Fast (degree-days)") == "40"
  expect shown(tab, ".effect p") == ["50 000 fish of 2 048 g, 102.4 t, fasting from Thu 4 Mar."]
  tab.click("Save plan")
  expect figures(tab, 1, "feed", 10).join("|") == "1000|1008|1016|fast|fast|fast|fast|fast||"
  expect lane_label(tab, 1) == "Empty Sun 7 Mar" and order_of_9_mm(tab) == "15.9 t"
  expect south_count(tab) == "50 000 fish"
  tab.click("Book 9 mm")
  expect tab.value("Amount (kg)") == "15900"
  tab.click("Cancel")

  expect change_fast(tab, "41")[0].ends_with("from Wed 3 Mar.") and order_of_9_mm(tab) == "14.9 t"
  expect change_fast(tab, "0")[0].ends_with("from Mon 8 Mar.") and order_of_9_mm(tab) == "20.1 t"
  expect tab.count(css("#pens .planned_fast")) == 1
  in_logbook(tab, "Delete", "Plan to")
  expect saved_farm(tab) == small_farm(today)
}

test "a plan's fast, date and fish have to be in range" {
  (field, text, refusal) = each(
    ("Fast (degree-days)", "201", "The fast is in whole degree-days, from 0 to 200."),
    ("Fast (degree-days)", "40,5", "The fast is in whole degree-days, from 0 to 200."),
    ("Date", "2027-02-28", "A harvest can be planned from today to Sat 28 Aug."),
    ("Date", "2027-08-29", "A harvest can be planned from today to Sat 28 Aug."),
    ("Number of fish", "0", "The number of fish is a whole number, from 1 to 2 000 000."),
  )
  tab = open_small_farm()
  fill_form(tab, :plan, [("Pen", "South"), ("Date", "2027-03-08")])
  tab.type(field, text)
  tab.click("Save plan")
  expect shown(tab, "dialog .danger") == [refusal] and saved_farm(tab) == small_farm(today)
}

fn feed_on_23_march(tab: BrowserTab) -> Text {
  tab.click("Later days")
  explanation = explained(tab, cell(1, "feed", 22))
  tab.click("Go to today")
  explanation
}

test "a cold reading moves the start of the fast, and the fish that stay are fed again" {
  tab = open_small_farm()
  fill_form(tab, :plan, [("Pen", "South"), ("Date", "2027-03-22"), ("Number of fish", "20 000")])
  expect shown(tab, ".effect p")[0].ends_with("45.8 t, fasting from Thu 18 Mar.")
  tab.click("Save plan")
  feed = feed_on_23_march(tab)
  expect feed.starts_with("30 000 fish") and feed.ends_with("= 687 kg of 9 mm")

  enter(tab, cell(1, "temperature", 0), "4,0")
  expect feed_on_23_march(tab).ends_with("= 390 kg of 9 mm")
  expect change_fast(tab, "40")[0].ends_with("42.0 t, fasting from Sun 14 Mar.")
  expect change_fast(tab, "100")[0].ends_with("fasting from Mon 8 Mar.")
}

test "a plan for a pen with no fish gets a warning, and can still be saved" {
  tab = open_small_farm()
  fill_form(tab, :plan, [("Pen", "South"), ("Date", "2027-03-08"), ("Number of fish", "All")])
  tab.type("Pen", "Spare")
  expect shown(tab, ".effect.warning p") == ["Spare will have no fish left for it."]
  tab.click("Save plan")
  expect saved_farm(tab)?.plans == [Plan { ..fixtures.plan_for(today + 7), pen: 2 }]
}
