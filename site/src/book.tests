import test_tabs { BrowserTab }
import ./driver {
  cell, clear_records, enter, figures, go_to, open_blank, open_small_farm, save_as_another_tab,
  saved_farm, send_form, today,
}
import ./rules/farm { Entry }
import ./rules/fixtures { small_farm }

with test_tabs

test "a tab that missed another's figure shows it, and then saves its own beside it" {
  tab = open_small_farm()
  var both = small_farm(today)
  both.pens[1].set_entry(today, Entry { losses: 12 })
  save_as_another_tab(tab, both, is_heard: false)
  enter(tab, cell(0, "losses", 0), "4")
  expect saved_farm(tab) == both
  expect tab.is_visible("Another tab has changed the records. Check them, and try again.")
  expect figures(tab, 1, "losses", 1) == ["12"]

  tab.press("enter")
  both.pens[0].set_entry(today, Entry { losses: 4 })
  expect saved_farm(tab) == both
}

type Way = cell | form | setup | undo | redo | clear

fn change_by(tab: BrowserTab, way: Way) {
  match way {
    :cell => enter(tab, cell(0, "feed", 0), "400")
    :form => send_form(tab, :level, [("Amount (kg)", "100")])
    :setup => {
      go_to(tab, "Farm")
      tab.click("Add a pen")
    }
    :undo => tab.click("Undo")
    :redo => tab.click("Redo")
    :clear => clear_records(tab)
  }
}

// The tab may be behind because it was frozen, or because its own last save found no room.
test "nothing that a tab does erases records that it hasn't shown" {
  set_time_limit(3m)
  (way, was_full) = (each(Way.all), each(false, true))
  tab = open_small_farm()
  tab.set_storage_full(was_full)
  enter(tab, cell(0, "losses", 0), "1")
  enter(tab, cell(0, "losses", 0), "2")
  tab.click("Undo")
  tab.set_storage_full(false)

  var theirs = small_farm(today)
  theirs.pens[1].set_entry(today, Entry { losses: 12 })
  save_as_another_tab(tab, theirs, is_heard: was_full)
  change_by(tab, way)
  expect saved_farm(tab) == theirs
}

test "a refused Undo leaves no steps to take over the other tab's records" {
  tab = open_small_farm()
  for losses in ["1", "2"] { enter(tab, cell(0, "losses", 0), losses) }
  save_as_another_tab(tab, small_farm(today - 1), is_heard: false)
  tab.click("Undo")
  expect tab.is_disabled("Undo") and tab.is_disabled("Redo")
}

test "the example isn't taken for another tab's work, even on the next day" {
  tab = open_blank()
  tab.store(:local, "farm", each(none, some("\{broken")))
  tab.visit("/")
  test_tabs.wait(24h)
  enter(tab, cell(0, "losses", 0), "4")
  expect saved_farm(tab)?.pens.first()?.entry(today + 1).losses == 4
}

test "a figure that found no room is saved with the next one" {
  tab = open_small_farm()
  tab.set_storage_full(true)
  enter(tab, cell(0, "losses", 0), "4")
  expect tab.is_visible("Your changes couldn't be saved on this device.")
  tab.set_storage_full(false)
  enter(tab, cell(1, "losses", 0), "5")
  tab.reload()
  expect figures(tab, 0, "losses", 1) + figures(tab, 1, "losses", 1) == ["4", "5"]
}
