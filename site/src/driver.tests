// Steps and questions that the page tests share.
import json
import test_tabs { BrowserTab, css, open_blank_tab, role, wait }
import ./rules/farm { Farm, Meal }
import ./rules/files
import ./rules/fixtures
import ./rules/units { Day }

// A test's clock starts on this Monday, 1 March 2027.
pub const today: Day = 20_878

// The page isn't loaded yet, so that a test can prepare the device or its storage.
pub fn open_blank(width: Int = 1440, height: Int = 900) -> BrowserTab {
  tab = open_blank_tab()
  tab.resize(width, height)
  tab
}

pub fn open_example(width: Int = 1440, height: Int = 900) -> BrowserTab {
  tab = open_blank(width: width, height: height)
  tab.visit("/")
  tab
}

pub fn open_farm(
  farm: Farm,
  width: Int = 1440,
  height: Int = 900,
  has_touch: Bool = false,
) -> BrowserTab {
  tab = open_blank(width: width, height: height)
  if has_touch { tab.add_touch_screen() }
  save_as_another_tab(tab, farm)
  tab.visit("/")
  tab
}

pub fn open_small_farm() -> BrowserTab { open_farm(fixtures.small_farm(today)) }

pub fn saved_farm(tab: BrowserTab) -> Farm? { files.read_backup(try tab.stored(:local, "farm")) }

// The feed that's saved for a pen, on the day that's `ahead` of today.
pub fn saved_meal(tab: BrowserTab, pen: Size, ahead: Int) -> Meal? {
  (try saved_farm(tab)).pens[pen].entry(today + ahead).meal
}

// A tab that the browser has frozen doesn't hear what another one saves.
pub fn save_as_another_tab(tab: BrowserTab, theirs: Farm, is_heard: Bool = true) {
  tab.store(:local, "farm", json.encode(theirs), is_heard: is_heard)
}

// Stops at the question whether to restore it.
pub fn choose_backup(tab: BrowserTab, contents: [u8]) {
  go_to(tab, "Farm")
  tab.add_file("farm.json", "application/json", contents)
  tab.type("Restore a backup", "farm.json")
}

pub fn restore_backup(tab: BrowserTab, contents: [u8]) {
  choose_backup(tab, contents)
  tab.click("Restore")
}

pub fn clear_records(tab: BrowserTab) {
  go_to(tab, "Farm")
  tab.click("Clear all records")
  tab.click("Clear")
}

pub fn download_backup(tab: BrowserTab) -> List<u8> {
  go_to(tab, "Farm")
  tab.click("Download a backup")
  tab.downloads().last()?.body else panic("the backup was downloaded")
}

pub fn clear_and_restore(tab: BrowserTab) {
  backup = download_backup(tab)
  clear_records(tab)
  restore_backup(tab, backup)
}

// The texts of whatever matches, with ordinary spaces in their numbers.
pub fn shown(tab: BrowserTab, selector: Str) -> List<Text> {
  tab.texts(css(selector)).map(text => text.replace("\u{202f}", " "))
}

pub fn cell(pen: Int, measure: Str, ahead: Int) -> Text {
  css("#pens tr.line-{measure}[data-pen='{pen}'] td[data-ahead='{ahead}']")
}

// A cell of the feeding table, whose rows and columns count from 0.
pub fn table_cell(row: Int, column: Int) -> Text {
  css(".feeding-table tr[aria-rowindex='{row + 2}'] td:nth-child({column + 1})")
}

// A row's figures for today and the days after it.
pub fn figures(tab: BrowserTab, pen: Int, measure: Str, count: Size) -> List<Text> {
  List.filled_by(count, ahead => tab.texts(cell(pen, measure, ahead)).join("|"))
}

pub fn has_class(tab: BrowserTab, target: Str, name: Str) -> Bool {
  (tab.attribute(target, "class") else "").words().any(word => word == name)
}

// Replaces what's in a field. A text of several lines can't be typed, so it's pasted.
pub fn put_in(tab: BrowserTab, field: Str, text: Str) {
  if text.has('\n') {
    tab.type(field, "")
    tab.paste(field, text)
  } else {
    tab.type(field, text)
  }
}

// Opens a cell of the sheet, and saves a figure in it, as an operator would.
pub fn enter(tab: BrowserTab, target: Str, text: Str) {
  tab.double_click(target)
  put_in(tab, css(".editor"), text)
  tab.press("enter")
}

// Holds the button for as long as a person does, wherever the pointer is, and keeps the mouse
// still.
pub fn click_slowly(tab: BrowserTab) {
  tab.pointer_down()
  wait(100ms)
  tab.pointer_up()
}

pub fn type_keys(tab: BrowserTab, text: Str) {
  for key in text.chars { tab.press("{key}") }
}

pub fn press_each(tab: BrowserTab, keys: Str) {
  for key in keys.words() { tab.press(key) }
}

// A silo's tonnes for this evening and the evenings after it.
pub fn levels(tab: BrowserTab, silo: Int, count: Size) -> List<Text> {
  List.filled_by(
    count,
    ahead => shown(tab, ".lane[data-silo='{silo}'] .level[data-ahead='{ahead}']").join("|"),
  )
}

// Pastes on the sheet, from this cell on.
pub fn paste_on(tab: BrowserTab, target: Str, text: Str) {
  tab.click(target)
  tab.paste(css("#pens"), text)
}

// Changes a field under Farm, which saves it at Enter.
pub fn change_setting(tab: BrowserTab, field: Str, text: Str) {
  put_in(tab, field, text)
  tab.press("enter")
}

pub fn go_to(tab: BrowserTab, screen: Str) { tab.click(role(:tab, screen)) }

// Presses Change or Delete on the Logbook's one row that has these words.
pub fn in_logbook(tab: BrowserTab, button: Str, words: Str) {
  go_to(tab, "Logbook")
  tab.click(css(".logbook [aria-label^='{button}'][aria-label*='{words}']"))
}

pub fn south_count(tab: BrowserTab) -> Text { shown(tab, "th.pen small")[1] }

// The dates under a silo's name. On the small farm, Port is 0, Starboard is 1 and Aft is 2.
pub fn lane_label(tab: BrowserTab, silo: Int) -> Text {
  shown(tab, ".lane[data-silo='{silo}'] .lane-name small")[0]
}

pub fn order_of_9_mm(tab: BrowserTab) -> Text { shown(tab, ".orders li strong")[1] }

// Growth's harvests, each as its cells with bars between them.
pub fn harvest_rows(tab: BrowserTab) -> List<Text> {
  go_to(tab, "Growth")
  shown(tab, ".harvests tbody td").chunks(9).map(row => row.join("|"))
}

// Picks a cell, and returns what the line above the grid says of it.
pub fn explained(tab: BrowserTab, target: Str) -> Text {
  tab.click(target)
  shown(tab, ".inspector p").join("|")
}

// The forms under Add, each with its name in that menu and the button that saves it.
pub table AddForm | item: Str         | button: Str {
  delivery        | "Feed delivery"   | "Save delivery"
  level           | "Silo level"      | "Save level"
  stocking        | "Stocking"        | "Save stocking"
  transfer        | "Transfer"        | "Save transfer"
  harvest         | "Harvest"         | "Save harvest"
  plan            | "Planned harvest" | "Save plan"
}

// Opens a form and fills it in, but stops short of saving.
pub fn fill_form(tab: BrowserTab, form: AddForm, fields: [(Str, Str)]) {
  tab.click("Add")
  tab.click(role(:menuitem, form.item))
  for (field, text) in fields { put_in(tab, field, text) }
}

pub fn send_form(tab: BrowserTab, form: AddForm, fields: [(Str, Str)]) {
  fill_form(tab, form, fields)
  tab.click(form.button)
}

pub fn transfer_fields(from: Str, to: Str, fish: Str, grams: Str = "") -> List<(Str, Str)> {
  [("From", from), ("To", to), ("Number of fish", fish), ("Average weight (g)", grams)]
}

pub fn harvest_south(tab: BrowserTab, fish: Str, grams: Str = "") {
  send_form(tab, :harvest, [
    ("Pen", "South"),
    ("Number of fish", fish),
    ("Average weight (g)", grams),
  ])
}
