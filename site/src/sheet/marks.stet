// The marks for a pen's harvests and plans on one day, each of which opens its form.
import icons { Icon }
import ../book
import ../describe
import ../forms/forms { Form }
import ../rules/units { Day }

pub view Marks(pen: Size, day: Day) {
  harvests = book.farm.harvests.filter(it => it.day == day and it.pen == pen)
  plans = book.farm.plans.filter(it => it.day == day and it.pen == pen)

  if harvests.is_empty() and plans.is_empty() { return }

  <span class="marks">
    for harvest in harvests {
      <Mark label={describe.harvest(book.farm, harvest)} form={:harvest(harvest)}/>
    }
    for plan in plans {
      <Mark label="Plan to {describe.aim_of(book.farm, plan)}" form={:plan(plan)}/>
    }
  </span>
}

// The cell doesn't hear a press on it, or a second tap would begin typing there.
view Mark(label: Str, form: Form) {
  is_plan = form is :plan(_)

  <button
    class="mark"
    class.planned={is_plan}
    tabindex="-1"
    aria-label={label}
    data-tip={label}
    on.pointerdown={event.stop_propagation()}
    on.click={forms.open(form)}
  >
    <Icon name={if is_plan { icons.calendar_clock } else { icons.anchor }}/>
  </button>
}
