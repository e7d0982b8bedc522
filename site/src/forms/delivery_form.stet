// Books a delivery or changes one, and shows what it would do to its silo before it's saved.
import time
import ../book
import ../rules/amounts
import ../rules/barge
import ../rules/deliveries { Placed }
import ../rules/ids
import ../rules/orders
import ../rules/silo { Delivery }
import ../rules/units
import ../rules/words
import ../silos/outlook
import ./frame { DateField, FormDialog, PelletField, Preview, SiloField, WholeField }

pub view DeliveryForm(original: Placed? = none, on.close) {
  live form = frame.opening(on.close: on.close())
  var silo: Size = original?.silo else 0
  var date: time.Date? = units.date_of(original?.delivery.day else book.today)
  var pellet = original?.delivery.pellet else frame.usual_pellet(0)
  var kg = original.map(it => "{it.delivery.kg}") else ""
  var has_arrived = original?.delivery.has_arrived else false
  live id = original?.delivery.id else ids.new_id
  live is_new = @id == ids.new_id

  fn entered() -> Placed {
    load = amounts.load_kg(@kg, "A delivery")
    day = frame.chosen_day(@date)
    Placed {
      silo: @silo,
      delivery: Delivery { id: @id, day, pellet: @pellet, kg: load, has_arrived: @has_arrived },
    }
  }

  fn finish(is_deleted: Bool = false) {
    @form.save(farm => {
      @form.check_other_tabs(farm, :delivery(@id))
      if is_deleted {
        deliveries.remove(edit farm.silos, @id)
      } else {
        deliveries.put(edit farm.silos, entered(), book.today)
      }
    })
  }

  live preview: Preview? = preview_of(entered()) catch _ { none }

  <FormDialog
    form={@form}
    title={if @is_new { "Add a delivery" } else { "Change this delivery" }}
    accept="Save delivery"
    preview={@preview}
    on.submit={finish()}
  >
    view extra() {
      if not @is_new {
        <button type="button" class="ghost danger" on.click={finish(is_deleted: true)}>
          "Delete"
        </button>
      }
    }
    <div class="pair">
      <SiloField
        silo={edit @silo}
        on.change={if original is none { @pellet = frame.usual_pellet(@silo) }}
      />
      <DateField date={edit @date}/>
      <PelletField pellet={edit @pellet}/>
      <WholeField label="Amount (kg)" text={edit @kg} required autofocus/>
    </div>
    <label><input type="checkbox" checked={edit @has_arrived}/>"It has arrived"</label>
  </FormDialog>
}

fn preview_of(placed: Placed) -> Preview? {
  var silos = copy book.farm.silos
  id = deliveries.put(edit silos, placed, book.today)
  trial = barge.run(silos, book.fish, book.today)
  arrival = try trial.arrival(placed.silo, Delivery { ..placed.delivery, id })
  if outlook.trouble(arrival) is some(trouble) { return Preview { trouble } }

  from = max(placed.delivery.day, book.today)
  lasting = match orders.prospect(trial.between(from, book.last_day), from, placed.silo) {
    :empty => "has been emptied since"
    :runs_out(day) => "runs empty on {words.day(day)}"
    :lasts => "lasts past {words.date(book.last_day)}"
  }

  text = "With these {words.tonnes(placed.delivery.kg)}, {silos[placed.silo].name} {lasting}."
  Preview { lines: [text] }
}
