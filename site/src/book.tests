import test_tabs { BrowserTab, css, role }
import ./driver { cell, enter, figures, open_small_farm, saved_farm, today }
import ./rules/farm { Entry }
import ./rules/fixtures { small_farm }

with test_tabs

// A tab that the browser has frozen doesn't hear what another one saves.
fn save_unheard(tab: BrowserTab, theirs: Farm) {
  tab.store(:local, "farm", files.backup(theirs), is_heard: false)
}

test "a tab that missed another's figure shows it, and then saves its own beside it" {
  tab = open_small_farm()
  var both = small_farm(today)
  both.pens[1].set_entry(today, Entry { losses: 12 })
  save_unheard(tab, both)
  enter(tab, cell(0, "losses", 0), "4")
  expect saved_farm(tab) == both
  expect tab.is_visible("Another tab has changed the records. Check them, and try again.")
  expect figures(tab, 1, "losses", 1) == ["12"]

  tab.press("enter")
  both.pens[0].set_entry(today, Entry { losses: 4 })
  expect saved_farm(tab) == both
}
