import test_tabs
import ./driver { fill_form, open_small_farm }

with test_tabs

test "a field for a number refuses a pasted row, and stays blank" {
  tab = open_small_farm()
  fill_form(tab, :harvest, [])
  tab.paste("Number of fish", "9\t120")
  expect tab.value("Number of fish") == ""
  expect tab.is_visible("That's several cells, and this field takes one figure.")
}
