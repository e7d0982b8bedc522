// How numbers and days are written, and read back. Thousands are set apart by a space, as they are
// in Norway, so that a comma can only ever be a decimal mark.
import time
import unicode
import ./units { Day, Hundredths, Tenths }

const narrow_space = "\u{202f}"
const weekdays: [Str; 7] = ["Mon", "Tue", "Wed", "Thu", "Fri", "Sat", "Sun"]

pub fn number(value: Int) -> Text { value.with_commas().replace(",", narrow_space) }

// To the nearest tenth of a tonne, without the unit.
pub fn in_tonnes(kg: Int) -> Text {
  tenths = (kg.abs() + 50) / 100
  sign = if kg <= -50 { "-" } else { "" }
  "{sign}{number(tenths / 10)}.{tenths % 10}"
}

// An amount that would round to nothing is given in kilograms.
pub fn tonnes(kg: Int) -> Text {
  if 0 < kg < 50 { "{kg} kg" } else { "{in_tonnes(kg)} t" }
}

pub fn weekday(day: Day) -> Str { weekdays[units.date_of(day).weekday() - 1] }

pub fn month(day: Day) -> Str {
  time.month_names[units.date_of(day).month - 1].first_bytes(3)
}

pub fn date(day: Day) -> Text { "{units.date_of(day).day} {month(day)}" }

pub fn day(which: Day) -> Text { "{weekday(which)} {date(which)}" }

pub fn date_with_year(day: Day) -> Text { "{date(day)} {units.date_of(day).year}" }

pub fn days_ahead(count: Int) -> Text {
  match count {
    0 => "today"
    1 => "tomorrow"
    else => "in {count} days"
  }
}

// A number may have spaces within it only where `number` would write them.
pub fn read_whole(text: Str) -> Int? {
  spaced = text.replace(narrow_space, " ").replace("\u{2009}", " ").replace("\u{a0}", " ")
  value = try spaced.replace(" ", "").to_int()
  written = spaced.trim().replace("+", "").replace(" ", narrow_space)
  if spaced.trim().has(' ') and written != number(value) { none } else { value }
}

// The claims about typing rest on `read_whole`, so this says what it reads.
pub proof fn digits_are_read(value: Size) { claim read_whole("{value}") == value }

pub fn read_tenths(text: Str) -> Tenths? { Tenths.read(with_point(text)) }

pub fn read_hundredths(text: Str) -> Hundredths? { Hundredths.read(with_point(text)) }

fn with_point(text: Str) -> Text { unicode.trim(text).replace(",", ".") }

expect tonnes(12_349) == "12.3 t" and tonnes(950) == "1.0 t" and tonnes(7) == "7 kg"
expect tonnes(-1250) == "-1.3 t"
expect day(20_826) == "Fri 8 Jan"
expect read_tenths("6,8") == 6.8 and read_tenths("6.85") is none
expect read_whole("1 250") == 1250 and read_whole("1,250") is none

test "a number reads back as it was written" (value: i32) {
  expect read_whole(number(value)) == Int(value)
}
