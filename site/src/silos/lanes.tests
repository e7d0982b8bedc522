import test_tabs { BrowserTab, css }
import ../driver {
  cell, enter, lane_label, levels, open_farm, open_small_farm, press_each, send_form, shown, today,
}
import ../rules/barge
import ../rules/fixtures { small_farm }
import ../rules/ledger
import ../rules/silo { Delivery }

with test_tabs

test "each lane shows the tonnes left every evening, and the day that it's empty" {
  tab = open_small_farm()
  expect levels(tab, 0, 5) == ["4.0", "3.0", "2.0", "2.0", "2.0"]
  expect levels(tab, 1, 6) == ["6.0", "5.0", "4.0", "1.9", "empty", ""]
  expect shown(tab, ".lane-name small") == ["Lasts past 28 Aug", "Empty Fri 5 Mar", "Empty now"]
  expect shown(tab, ".totals .track span")[3..7] == ["0.0", "2.0", "2.0", "2.0"]
}

test "a lane's slope is drawn to the silo's capacity" {
  tab = open_small_farm()
  slope = css(".lane[data-silo='1'] .level[data-ahead='0'] line")
  expect tab.attribute(slope, "y1")?.to_float() == 65.0
  expect tab.attribute(slope, "y2")?.to_float() == 70.0
}

test "fasting days put off the empty date" {
  tab = open_small_farm()
  tab.click(cell(1, "feed", 1))
  press_each(tab, "shift+right shift+right f")

  // The 7 000 kg go 1 000 on Monday, 1 030 on Thursday, 2 047 on Friday and 2 063 on Saturday.
  expect lane_label(tab, 1) == "Empty Sun 7 Mar"
}

test "recorded feed is drawn only from the silo that holds its size" {
  tab = open_small_farm()
  enter(tab, cell(0, "feed", 0), "6000")
  expect levels(tab, 0, 1) == ["empty"] and levels(tab, 1, 1) == ["6.0"]
}

test "a delivery shows on its day, and raises the level" {
  var farm = small_farm(today)
  farm.silos[1].deliveries.push(Delivery { id: 1, day: today + 2, pellet: :mm9, kg: 10_000 })
  tab = open_farm(farm)
  expect tab.is_visible("10.0 t of 9 mm to Starboard on Wed 3 Mar")
  expect levels(tab, 1, 3) == ["6.0", "5.0", "14.0"]
  expect lane_label(tab, 1) == "Empty Wed 10 Mar"
}

test "two deliveries on one day can both be reached" {
  var farm = small_farm(today)
  for id in 1..=2 {
    farm.silos[2].deliveries.push(Delivery { id, day: today + 2, pellet: :mm12, kg: 1000 * id })
  }

  tab = open_farm(farm)
  boxes = tab.bounding_boxes(css(".delivery"))
  expect boxes[1].y - boxes[0].y >= 18.0 and levels(tab, 2, 3) == ["", "", "3.0"]
}

test "the day's total is what's really fed" {
  tab = open_small_farm()
  enter(tab, cell(0, "feed", 0), "300")
  tab.click(cell(1, "feed", 1))
  tab.press("f")
  expect shown(tab, ".totals .track span")[4..6] == ["1.3", "1.0"]
}

fn open_with_booking(silo: Str, pellet: Str, date: Str, kg: Str) -> BrowserTab {
  tab = open_small_farm()
  fields = [("Silo", silo), ("Pellet", pellet), ("Date", date), ("Amount (kg)", kg)]
  send_form(tab, :delivery, fields)
  tab
}

test "an empty silo gives the dates of its booking, which follow a move" {
  tab = open_with_booking("Aft", "9 mm", "2027-03-04", "10000")
  expect lane_label(tab, 2) == "Empty now, refilled Thu 4 Mar, empty again Wed 10 Mar"
  tab.focus(css(".delivery"))
  press_each(tab, "right right right right")
  expect lane_label(tab, 2) == "Empty now, refilled Mon 8 Mar, empty again Fri 12 Mar"
  tab.click(css(".delivery"))
  tab.click("Delete")
  expect lane_label(tab, 2) == "Empty now"
}

test "a booking is only named as a refill if it comes after the empty date" {
  tab = open_with_booking("Starboard", "9 mm", "2027-03-08", "10000")
  expect lane_label(tab, 1) == "Empty Fri 5 Mar, refilled Mon 8 Mar, empty again Fri 12 Mar"
  tab.focus(css(".delivery"))
  press_each(tab, "left left left left")
  expect lane_label(tab, 1) == "Empty Wed 10 Mar"
}

test "a refill that no pen eats lasts past the projection" {
  tab = open_with_booking("Aft", "6 mm", "2027-03-08", "5000")
  expect lane_label(tab, 2) == "Empty now, refilled Mon 8 Mar, lasts past 28 Aug"
}

test "a refill's empty date follows fasting and Undo" {
  tab = open_with_booking("Starboard", "9 mm", "2027-03-08", "10000")
  tab.click("Tue 9 Mar")
  tab.click("Mark fasting")
  expect lane_label(tab, 1) == "Empty Fri 5 Mar, refilled Mon 8 Mar, empty again Sat 13 Mar"
  tab.click("Undo")
  expect lane_label(tab, 1) == "Empty Fri 5 Mar, refilled Mon 8 Mar, empty again Fri 12 Mar"
}

// A slow model of the label, which goes through the days and notes the first three things to
// happen.
fn expected_label(days: [SiloDay]) -> Text {
  var events: List<Text> = if days[0].morning.kg == 0 { ["Empty now"] } else { [] }
  for ahead, day in days {
    date = words.day(today + ahead)
    if events.size == 0 and day.evening.kg == 0 {
      events.push("Empty {date}")
    } else if events.size == 1 and day.morning.kg > day.dawn.kg {
      events.push("refilled {date}")
    }

    if events.size == 2 and day.evening.kg == 0 { events.push("empty again {date}") }
  }

  if events.size == 0 { events.push("Lasts past 28 Aug") }
  if events.size == 2 { events.push("lasts past 28 Aug") }
  events.join(", ")
}

type SiloIndex = Int where 0 <= it <= 2
type Ahead = Int where -1 <= it <= 12
type Load = Int where 1 <= it <= 25_000
data Booking { silo: SiloIndex, ahead: Ahead, is_small: Bool, kg: Load }

fn check_labels(bookings: [Booking]) {
  var farm = small_farm(today)
  for i, it in bookings {
    pellet: units.Pellet = if it.is_small { :mm6 } else { :mm9 }
    farm.silos[it.silo].deliveries.push(Delivery {
      id: i + 1,
      day: today + it.ahead,
      pellet,
      kg: it.kg,
    })
  }

  forecast = barge.run(farm.silos, ledger.run(farm, today, today + 180), today)
  days = forecast.between(today, today + 180)
  expect shown(open_farm(farm), ".lane-name small")
    == [0, 1, 2].map(silo => expected_label(days.map(day => day.silos[silo])))
}

test "each label says when its silo is empty, refilled and empty again" (bookings: [Booking; 4]) {
  set_time_limit(5m)
  check_labels(bookings)
}

test "a refill may be eaten on its own day, come the morning after, or be one of several" {
  check_labels([
    Booking { silo: 1, ahead: 5, is_small: false, kg: 100 },
    Booking { silo: 1, ahead: 6, is_small: false, kg: 9000 },
    Booking { silo: 2, ahead: -1, is_small: false, kg: 9000 },
    Booking { silo: 2, ahead: 12, is_small: true, kg: 1 },
  ])
}
