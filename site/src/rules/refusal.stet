// Why a change to the farm isn't made, in words for the operator.
import ./units { Day }
import ./words

pub data Refusal { message: Text }

// This is longer than any production cycle at sea, and catches a mistyped year.
pub const days_of_history = 3 * 365

pub fn refuse(message: Str) -> never fails Refusal { fail Refusal { message } }

// A record is of something that has happened.
pub spec fn can_be_recorded(day: Day, today: Day) -> Bool {
  today - days_of_history <= day <= today
}

pub fn check_has_come(day: Day, today: Day) {
  claim succeeds == can_be_recorded(day, today)

  if day > today {
    refuse("{words.day(day)} hasn't come yet, so nothing can be recorded for it.")
  }

  if day < today - days_of_history {
    refuse("{words.date_with_year(day)} is over three years ago.")
  }
}
