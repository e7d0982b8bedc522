// Records what was found in a silo, which replaces its estimated level from that morning on.
import time
import ../book
import ../rules/amounts
import ../rules/refusal { check_has_come, refuse }
import ../rules/silo { Sounding }
import ../rules/units
import ../rules/words
import ./frame { DateField, FormDialog, PelletField, SiloField, WholeField }

pub view SoundingForm(first_choice: Size, on.close) {
  live form = frame.opening(on.close: on.close())
  var silo = first_choice
  var date: time.Date? = units.date_of(book.today)
  var pellet = frame.usual_pellet(first_choice)
  var kg = ""

  fn save() {
    @form.save(farm => {
      @form.check_other_tabs(farm, :level)
      day = frame.chosen_day(@date)
      check_has_come(day, book.today)
      found = amounts.level_kg(@kg)
      edit chosen = farm.silos.get(@silo) else refuse("That silo has been removed.")
      if found > chosen.capacity {
        refuse("{chosen.name} holds {words.number(chosen.capacity)} kg at most.")
      }

      chosen.soundings[day] = Sounding { pellet: @pellet, kg: found }
    })
  }

  <FormDialog form={@form} title="Record a silo's level" accept="Save level" on.submit={save()}>
    <p class="muted">
      "Enter what it held in the morning, before that day's deliveries and feeding."
    </p>
    <div class="pair">
      <SiloField silo={edit @silo} on.change={@pellet = frame.usual_pellet(@silo)}/>
      <DateField date={edit @date}/>
      <PelletField pellet={edit @pellet}/>
      <WholeField label="Amount (kg)" text={edit @kg} required autofocus/>
    </div>
  </FormDialog>
}
