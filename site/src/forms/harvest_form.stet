// Records a harvest, or changes one. One that `completes` a plan starts from that, and replaces it.
import time
import ../book
import ../rules/amounts
import ../rules/farm { Harvest, Plan }
import ../rules/harvests
import ../rules/ids
import ../rules/plans
import ../rules/units
import ./frame { DateField, FormDialog, PenField, WholeField }

pub view HarvestForm(original: Harvest? = none, completes: Plan? = none, on.close) {
  live form = frame.opening(on.close: on.close())
  var pen: Size = original?.pen else completes?.pen else frame.first_pen_with_fish()
  var date: time.Date? = units.date_of(original?.day else completes?.day else book.today)
  var count = original.map(it => "{it.count}") else completes.map(fish_to_offer) else ""
  var grams = if original?.weighed is some(each) { "{each}" } else { "" }

  fn entered() -> Harvest {
    fish = amounts.fish_count(@count)
    weighed = amounts.optional_fish_grams(@grams)
    id = original?.id else ids.new_id
    Harvest { id, day: frame.chosen_day(@date), pen: @pen, count: fish, weighed }
  }

  fn save() {
    @form.save(farm => {
      harvest = entered()
      @form.check_other_tabs(farm, :harvest(harvest.id))
      if completes is some(plan) {
        @form.check_other_tabs(farm, :plan(plan.id))
        plans.complete(edit farm, plan.id, harvest, book.fish, book.today)
      } else {
        harvests.put(edit farm, harvest, book.today)
      }
    })
  }

  <FormDialog form={@form} title="Record a harvest" accept="Save harvest" on.submit={save()}>
    <div class="pair">
      <PenField label="Pen" pen={edit @pen}/>
      <DateField date={edit @date}/>
      <WholeField label="Number of fish" text={edit @count} required autofocus/>
      <WholeField label="Average weight (g)" text={edit @grams} placeholder="Optional"/>
    </div>
    <p class="muted">
      "The weight is the slaughterhouse's live weight, and can be added later. "
      "The fish leave after that day's losses, and before its sample and feeding."
    </p>
  </FormDialog>
}

// A plan whose day has passed takes nothing, so it's offered what it would have found on that day.
fn fish_to_offer(plan: Plan) -> Text {
  count =
    book.fish.planned(plan)?.count else plan.takes_of(book.fish.on(plan.day)[plan.pen].fish.count)
  if count > 0 { "{count}" } else { "" }
}
