// What the forecast means for the silos from today on, in words.
import ../book
import ../rules/barge { Arrival, BargeDay }
import ../rules/orders { Prospect, Refill }
import ../rules/silo { Contents }
import ../rules/words

pub live ahead: List<BargeDay> = book.forecast.between(book.today, book.last_day)

pub live prospects: List<Prospect> =
  List.filled_by(book.farm.silos.size, silo => orders.prospect(@ahead, book.today, silo))

// A lane's label, as phrases that go with commas between them.
pub fn dates(prospect: Prospect, refill: Refill?) -> List<Text> {
  end = words.date(book.last_day)
  first: Text = match prospect {
    :empty => "Empty now"
    :runs_out(day) => "Empty {words.day(day)}"
    :lasts => "Lasts past {end}"
  }

  next = refill else return [first]
  last = next.empty_again.map(day => "empty again {words.day(day)}") else "lasts past {end}"
  [first, "refilled {words.day(next.day)}", last]
}

pub fn contents_text(contents: Contents) -> Text {
  pellet = contents.pellet else return "nothing"
  "{words.tonnes(contents.kg)} of {pellet.label()}"
}

// Returns what's wrong with a delivery, if anything is.
pub fn trouble(arrival: Arrival) -> Text? {
  match arrival.outcome {
    :fits => none
    :overflows(kg) => "{words.tonnes(kg)} of it won't fit, and isn't counted."
    :blocked(by) => "It can't go in on top of {contents_text(by)}, so it isn't counted."
    :overdue => "It isn't counted until it's marked as arrived."
    :replaces(was) => "The {contents_text(was)} that the silo was thought to hold is written off."
    :overfills(kg) => "It's counted in full, which is {words.tonnes(kg)} more than the silo holds. Check the amount and the level."
  }
}
