// What each cell of the sheet holds.
import ../rules/entries { Measure }
import ../rules/farm { Entry, Farm }
import ../rules/ledger { Ledger }
import ../rules/pen_day { PenDay }
import ../rules/units { Day }

// A row of the sheet.
pub data Line { pen: Size, measure: Measure }

// `missing` is a day that has passed without its feed being recorded.
pub type Kind = recorded | projected | missing | fasting | planned_fast | blank

pub data Figure { text: Text, kind: Kind }

pub fn lines(pen_count: Size, measures: [Measure]) -> List<Line> {
  List.filled_by(pen_count * measures.size, i => Line {
    pen: i / measures.size,
    measure: measures[i % measures.size],
  })
}

// Returns what would be typed to record this figure again, or "" if it isn't recorded.
pub fn recorded_text(measure: Measure, entry: Entry) -> Text {
  text = match measure {
    :feed => entry.meal.map(meal => "{meal.kg}")
    :losses => entry.losses.map(losses => "{losses}")
    :temperature => entry.temperature.map(temperature => "{temperature}")
    :weight => entry.sample.map(sample => "{sample}")
  }

  text else ""
}

// A copied estimate begins with this, so that it isn't pasted back as something that was measured.
pub const estimate_mark = "~"

pub fn Figure.copied(self) -> Text {
  if @kind is :projected | :missing | :planned_fast { "{estimate_mark}{@text}" } else { @text }
}

pub fn at(farm: Farm, line: Line, day: Day, fish: Ledger, today: Day) -> Figure {
  figure(line.measure, farm.pens[line.pen].entry(day), fish.on(day)[line.pen], day, today)
}

fn figure(measure: Measure, entry: Entry, pen: PenDay, day: Day, today: Day) -> Figure {
  recorded = recorded_text(measure, entry)
  if not recorded.is_empty() { return Figure { text: recorded, kind: :recorded } }
  if pen.basis == :empty { return Figure { text: "", kind: :blank } }

  match measure {
    :feed if pen.basis == :fasting => Figure { text: entries.fasting_word, kind: :fasting }
    :feed if pen.basis == :planned_fast => Figure {
      text: entries.fasting_word,
      kind: :planned_fast,
    }
    :feed => Figure { text: "{pen.meal.kg}", kind: if day < today { :missing } else { :projected } }
    :losses => Figure { text: "", kind: :blank }
    :temperature => Figure { text: "{pen.temperature}", kind: :projected }
    :weight => Figure { text: "{pen.fish.fish_grams()}", kind: :projected }
  }
}

// Whatever the day, and whatever was projected for it, a cell is copied either with the mark or as
// just what the operator entered there.
pub proof fn only_entries_are_copied_plain(
  measure: Measure,
  entry: Entry,
  pen: PenDay,
  day: Day,
  today: Day,
) {
  spec text = figure(measure, entry, pen, day, today).copied()
  spec recorded = recorded_text(measure, entry)
  claim if not recorded.is_empty() { text == recorded }
  claim text == recorded
    or text.starts_with(estimate_mark)
    or (measure == :feed and pen.basis == :fasting and text == entries.fasting_word)
}
