// The forms for a stocking and a transfer. Each shows the pens as it would leave them.
import time
import ../book
import ../describe
import ../rules/amounts
import ../rules/farm { Farm, Movement }
import ../rules/ids
import ../rules/ledger
import ../rules/movements
import ../rules/units
import ../rules/words
import ./frame { DateField, FormDialog, PenField, Preview, WholeField }

pub view StockingForm(original: Movement? = none, on.close) {
  live form = frame.opening(on.close: on.close())
  var pen: Size = original?.to else likeliest_to_fill()
  var date: time.Date? = units.date_of(original?.day else book.today)
  var count = original.map(it => "{it.count}") else ""
  var grams = if original?.origin is some(:stocked(each)) { "{each}" } else { "" }

  fn entered() -> Movement {
    fish = amounts.fish_count(@count)
    each = amounts.fish_grams(@grams)
    id = original?.id else ids.new_id
    Movement { id, day: frame.chosen_day(@date), origin: :stocked(each), to: @pen, count: fish }
  }

  live preview: Preview? = preview_of(entered()) catch _ { none }

  <FormDialog
    form={@form}
    title="Stock a pen"
    accept="Save stocking"
    preview={@preview}
    on.submit={@form.save(farm => put(edit farm, entered(), @form))}
  >
    <div class="pair">
      <PenField label="Pen" pen={edit @pen}/>
      <DateField date={edit @date}/>
      <WholeField label="Number of fish" text={edit @count} required autofocus/>
      <WholeField label="Average weight (g)" text={edit @grams} required/>
    </div>
  </FormDialog>
}

pub view TransferForm(original: Movement? = none, on.close) {
  live form = frame.opening(on.close: on.close())
  var from: Size = if original?.origin is some(:pen(pen)) { pen } else { 0 }
  var to: Size = original?.to else likeliest_to_fill()
  var date: time.Date? = units.date_of(original?.day else book.today)
  var count = original.map(it => "{it.count}") else ""
  var grams = if original?.weighed is some(each) { "{each}" } else { "" }

  fn entered() -> Movement {
    fish = amounts.fish_count(@count)
    weighed = amounts.optional_fish_grams(@grams)
    id = original?.id else ids.new_id
    Movement {
      id,
      day: frame.chosen_day(@date),
      origin: :pen(@from),
      to: @to,
      count: fish,
      weighed,
    }
  }

  live preview: Preview? = preview_of(entered()) catch _ { none }

  <FormDialog
    form={@form}
    title="Transfer fish"
    accept="Save transfer"
    preview={@preview}
    on.submit={@form.save(farm => put(edit farm, entered(), @form))}
  >
    <div class="pair">
      <PenField label="From" pen={edit @from}/>
      <PenField label="To" pen={edit @to}/>
      <DateField date={edit @date}/>
      <WholeField label="Number of fish" text={edit @count} required autofocus/>
      <WholeField label="Average weight (g)" text={edit @grams} placeholder="Optional"/>
    </div>
    if book.farm.pens.get(@from) is some(source) {
      held = words.number(book.fish.on(book.today)[@from].fish.count)
      <p class="muted">
        "{source.name} has {held} fish today. "
        "They move at its average weight, unless you give their own."
      </p>
    }
  </FormDialog>
}

// The first empty pen, or else the last pen.
fn likeliest_to_fill() -> Size {
  book.fish.on(book.today).find_where(pen => pen.fish.count == 0) else book.farm.pens.size - 1
}

fn put(edit farm: Farm, movement: Movement, form: frame.opening) {
  form.check_other_tabs(farm, :movement(movement.id))
  movements.put(edit farm, movement, book.today)
}

fn preview_of(movement: Movement) -> Preview {
  var trial = copy book.farm
  id = movements.put(edit trial, movement, book.today)
  fish = ledger.run(trial, movement.day, movement.day)
  var lines = List<Text>()
  for index, pen in fish.on(movement.day) {
    if not movement.touches(index) { continue }
    (name, count) = (trial.pens[index].name, words.number(pen.fish.count))
    lines.push(
      if pen.fish.count == 0 {
        "{name} is then empty."
      } else {
        "{name} then has {count} fish of {words.number(pen.fish.fish_grams())} g."
      }
    )
  }

  Preview {
    lines,
    trouble: fish.misfit_of(id).map(misfit => "{describe.unused_weight(trial, misfit)}."),
  }
}
