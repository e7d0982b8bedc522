// Why a change to the farm isn't made, in words for the operator.
import ./farm { Farm }
import ./ledger { Conflict }
import ./units { Day }
import ./words

pub data Refusal { message: Text }

// This is longer than any production cycle at sea, and catches a mistyped year.
pub const days_of_history = 3 * 365

pub fn refuse(message: Str) -> never fails Refusal { fail Refusal { message } }

// A record is of something that has happened.
pub fn check_has_come(day: Day, today: Day) {
  claim if succeeds { day <= today }

  if day > today {
    refuse("{words.day(day)} hasn't come yet, so nothing can be recorded for it.")
  }

  if day < today - days_of_history {
    refuse("{words.date_with_year(day)} is over three years ago.")
  }
}

// Refuses a farm whose records contradict each other.
pub fn check_records(farm: Farm, today: Day) {
  _ = ledger.run(farm, today, today) catch conflict { refuse(explain(conflict, farm)) }
}

fn explain(conflict: Conflict, farm: Farm) -> Text {
  (pen, day) = (farm.pens[conflict.pen].name, words.day(conflict.day))
  match conflict.reason {
    :too_few(has, needs) =>
      "{pen} would have {words.number(has)} fish on {day}, so {words.number(needs)} can't leave it."
    :nothing_to_feed => "{pen} would have no fish to feed on {day}."
    :nothing_to_weigh => "{pen} would have no fish to weigh on {day}."
  }
}
