import test_tabs { BrowserTab, css }
import ../driver {
  cell, choose_backup, clear_records, download_backup, enter, go_to, open_blank, open_example,
  open_farm, open_small_farm, restore_backup, saved_farm, shown, today,
}
import ../rules/farm { Entry, Farm, Movement }
import ../rules/fixtures { small_farm }

with test_tabs

test "a backup brings back what was cleared" {
  tab = open_small_farm()
  backup = download_backup(tab)
  tab.click("Export as CSV")
  expect tab.downloads().map(file => file.name)
    == ["feed-sheet-2027-03-01.json", "feed-sheet-2027-03-01.csv"]
  clear_records(tab)
  go_to(tab, "Sheet")
  expect shown(tab, "th.pen small") == ["No fish", "No fish", "No fish"]

  restore_backup(tab, backup)
  go_to(tab, "Sheet")
  expect shown(tab, "th.pen small") == ["100 000 fish", "50 000 fish", "No fish"]
}

test "a file that isn't a backup changes nothing" {
  tab = open_small_farm()
  choose_backup(tab, "[1, 2]")
  expect tab.is_visible("That file isn't a feed sheet's backup, or it's damaged.")
  expect tab.is_disabled("Undo")
}

test "the example gives way to an empty farm, which says what to do first" {
  tab = open_example()
  tab.click("Start my own")
  tab.click("Clear")
  expect shown(tab, ".notices button") == ["Stock a pen", "Enter level"]
  tab.click("Stock a pen")
  tab.type("Number of fish", "1000")
  tab.type("Average weight (g)", "100")
  tab.click("Save stocking")
  expect shown(tab, ".notices button") == ["Enter level"]
  expect shown(tab, "th.pen small")[0] == "1 000 fish"
}

fn open_unreadable() -> BrowserTab {
  tab = open_blank()
  tab.store(:local, "farm", "\{broken")
  tab.visit("/")
  tab
}

test "saved records that can't be read are reported, and not passed off as the example" {
  tab = open_unreadable()
  expect tab.has_text(css(".notices"), "The saved records couldn't be read")
}

test "records that disagree are neither opened nor restored" {
  var farm = small_farm(today)
  farm.pens[1].set_entry(today + 400, Entry { losses: 50_001 })
  tab = open_farm(farm)
  expect tab.has_text(css(".notices"), "The saved records couldn't be read")
  choose_backup(tab, files.backup(farm))
  expect tab.is_visible("That file isn't a feed sheet's backup, or it's damaged.")
  expect tab.is_disabled("Undo")
}

test "Undo and Redo go through a restore, and save each farm whole" {
  var other = small_farm(today - 9)
  other.pens[0].set_entry(today - 1, Entry { losses: 7 })
  other.movements.push(Movement { id: 3, day: today, origin: :pen(1), to: 2, count: 50_000 })
  var typed = small_farm(today)
  typed.pens[1].set_entry(today, Entry { losses: 5 })

  tab = open_small_farm()
  enter(tab, cell(1, "losses", 0), "5")
  restore_backup(tab, files.backup(other))
  go_to(tab, "Sheet")
  steps = [("Undo", typed), ("Undo", small_farm(today)), ("Redo", typed), ("Redo", other)]
  for (button, expected) in steps {
    tab.click(button)
    expect saved_farm(tab) == expected
  }

  expect shown(tab, "th.pen small") == ["99 993 fish", "No fish", "50 000 fish"]
}

const download_unread = "Download the unreadable records"

test "records that can't be read are downloaded from the warning, and later from Farm" {
  tab = open_unreadable()
  tab.click(css(".notices button", text: "Download them"))
  enter(tab, cell(0, "feed", 0), "640")
  tab.reload()
  go_to(tab, "Farm")
  tab.click(download_unread)
  expect tab.downloads().map(file => file.text()) == ["\{broken", "\{broken"]
}

test "a farm that reads well has no unreadable records to offer" {
  tab = open_small_farm()
  enter(tab, cell(0, "feed", 0), "640")
  go_to(tab, "Farm")
  expect tab.is_visible("Download a backup") and not tab.is_visible(download_unread)
}

type Event = damage | unheard_damage | change | failed_change | clear | reload

// Each is different, and has what a careless copy would lose.
fn damaged(number: Int) -> Text { "\u{feff} \{\"name\":\"Vågen {number}\",\r\n" }

fn expect_offer(tab: BrowserTab, text: Str) {
  tab.click(download_unread)
  expect tab.downloads().last()?.body == text.bytes
}

test "whatever follows, Farm offers the newest unreadable records, exactly as they were saved" {
  set_time_limit(10m)
  events = [each(Event.damage, Event.change, Event.failed_change), each(Event.all), Event.change]
  tab = open_small_farm()
  go_to(tab, "Farm")
  var newest = damaged(0)
  tab.store(:local, "farm", newest)
  expect_offer(tab, newest)
  for i, event in events {
    match event {
      :damage | :unheard_damage => {
        newest = damaged(i + 1)
        tab.store(:local, "farm", newest, is_heard: event == :damage)
      }
      :change | :failed_change => {
        tab.set_storage_full(event == :failed_change)
        tab.click("Add a pen")
        tab.set_storage_full(false)
      }
      :clear => clear_records(tab)
      :reload => {
        tab.reload()
        go_to(tab, "Farm")
      }
    }

    expect_offer(tab, newest)
  }
}

test "the newest of many unreadable sets is offered, also in a tab that didn't put it aside" {
  set_time_limit(3m)
  first = open_small_farm()
  second = test_tabs.open_tab("/")
  for tab in [first, second] { go_to(tab, "Farm") }
  for number in 1..=11 {
    first.store(:local, "farm", damaged(number))
    first.click("Add a pen")
  }

  expect_offer(second, damaged(11))
}
