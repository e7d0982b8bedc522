// Records a stocking or a transfer, or changes one, and shows the pens as it would leave them.
import time
import ../book
import ../describe
import ../rules/amounts
import ../rules/farm { Movement, Origin }
import ../rules/ids
import ../rules/ledger
import ../rules/movements
import ../rules/units { FishGrams }
import ../rules/words
import ./frame { DateField, FormDialog, PenField, Preview, WholeField }

pub view MovementForm(is_transfer: Bool, original: Movement?, on.close) {
  live form = frame.opening(on.close: on.close())
  var date: time.Date? = units.date_of(original?.day else book.today)
  var from: Size = if original?.origin is some(:pen(pen)) { pen } else { 0 }
  var to: Size = original?.to else first_empty_pen() else book.farm.pens.size - 1
  var count = original.map(it => "{it.count}") else ""
  var grams = if original?.origin is some(:stocked(each)) {
    "{each}"
  } else {
    original?.weighed.map(each => "{each}") else ""
  }

  fn entered() -> Movement {
    fish = amounts.fish_count(@count)
    origin: Origin = if is_transfer { :pen(@from) } else { :stocked(amounts.fish_grams(@grams)) }
    weighed: FishGrams? = if is_transfer and not @grams.is_blank() {
      amounts.fish_grams(@grams)
    } else {
      none
    }

    id = original?.id else ids.new_id
    Movement { id, day: frame.chosen_day(@date), origin, to: @to, count: fish, weighed }
  }

  fn save() {
    @form.save(farm => {
      movement = entered()
      @form.check_other_tabs(farm, :movement(movement.id))
      movements.put(edit farm, movement, book.today)
    })
  }

  live preview: Preview? = preview_of(entered()) catch _ { none }

  <FormDialog
    form={@form}
    title={if is_transfer { "Transfer fish" } else { "Stock a pen" }}
    accept={if is_transfer { "Save transfer" } else { "Save stocking" }}
    preview={@preview}
    on.submit={save()}
  >
    <div class="pair">
      if is_transfer { <PenField label="From" pen={edit @from}/> }
      <PenField label={if is_transfer { "To" } else { "Pen" }} pen={edit @to}/>
      <DateField date={edit @date}/>
      <WholeField label="Number of fish" text={edit @count} required autofocus/>
      <WholeField
        label="Average weight (g)"
        text={edit @grams}
        required={not is_transfer}
        placeholder={if is_transfer { "Optional" } else { none }}
      />
    </div>
    if is_transfer and book.farm.pens.get(@from) is some(source) {
      held = words.number(book.fish.on(book.today)[@from].fish.count)
      <p class="muted">
        "{source.name} has {held} fish today. "
        "They move at its average weight, unless you give their own."
      </p>
    }
  </FormDialog>
}

fn first_empty_pen() -> Size? {
  book.fish.on(book.today).find_where(pen => pen.fish.count == 0)
}

fn preview_of(movement: Movement) -> Preview {
  var trial = copy book.farm
  id = movements.put(edit trial, movement, book.today)
  fish = ledger.run(trial, movement.day, movement.day)
  var lines = List<Text>()
  for index, pen in fish.on(movement.day) {
    if not movement.touches(index) { continue }
    (name, count) = (trial.pens[index].name, words.number(pen.fish.count))
    lines.push(
      if pen.fish.count == 0 {
        "{name} is then empty."
      } else {
        "{name} then has {count} fish of {words.number(pen.fish.fish_grams())} g."
      }
    )
  }

  Preview {
    lines,
    trouble: fish.misfit_of(id).map(misfit => "{describe.unused_weight(trial, misfit)}."),
  }
}
