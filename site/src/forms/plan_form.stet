// Plans a harvest or changes a plan, and shows its fish and its fast before it's saved.
import time
import ../book
import ../describe
import ../rules/amounts
import ../rules/farm { Plan }
import ../rules/ids
import ../rules/ledger
import ../rules/plans
import ../rules/units { FishCount }
import ../rules/words { number }
import ./frame { DateField, FormDialog, PenField, Preview, WholeField }

pub view PlanForm(original: Plan? = none, on.close) {
  live form = frame.opening(on.close: on.close())
  var pen: Size = original?.pen else frame.first_pen_with_fish()
  var date: time.Date? = units.date_of(original?.day else book.today)
  var count = if original?.count is some(fish) { "{fish}" } else { "" }
  var degree_days = "{original?.degree_days else plans.usual_degree_days}"

  fn entered() -> Plan {
    is_all = @count.trim().lower_ascii() is "" | "all"
    fish: FishCount? = if is_all { none } else { amounts.fish_count(@count) }
    Plan {
      id: original?.id else ids.new_id,
      day: frame.chosen_day(@date),
      pen: @pen,
      count: fish,
      degree_days: amounts.degree_days(@degree_days),
    }
  }

  fn save() {
    @form.save(farm => {
      plan = entered()
      @form.check_other_tabs(farm, :plan(plan.id))
      plans.put(edit farm, plan, book.fish, book.today)
    })
  }

  live preview: Preview? = preview_of(entered()) catch _ { none }

  <FormDialog
    form={@form}
    title={if original is none { "Plan a harvest" } else { "Change this plan" }}
    accept="Save plan"
    preview={@preview}
    on.submit={save()}
  >
    <div class="pair">
      <PenField label="Pen" pen={edit @pen}/>
      <DateField date={edit @date}/>
      <WholeField label="Number of fish" text={edit @count} placeholder="All" autofocus/>
      <WholeField label="Fast (degree-days)" text={edit @degree_days} required/>
    </div>
    <p class="muted">"Leave the number blank for all the fish. The whole pen fasts either way."</p>
  </FormDialog>
}

fn preview_of(entered: Plan) -> Preview? {
  var trial = copy book.farm
  id = plans.put(edit trial, entered, book.fish, book.today)
  plan = Plan { ..entered, id }
  fish = ledger.run_with_plans(trial, book.today, plan.day, book.today)
  fast = try fish.fast_of(id)
  trouble = describe.plan_trouble(trial, fish, plan, book.today)
  if fish.planned(plan) is some(taken) and taken.count > 0 {
    load = "{number(taken.count)} fish of {number(taken.fish_grams())} g, {words.tonnes(taken.grams / 1000)}"
    return Preview { lines: ["{load}, fasting from {words.day(fast.first)}."], trouble }
  }

  Preview { trouble }
}
