// What the operator should look at, since the forecast depends on it.
import ../book
import ../describe
import ../forms/forms
import ../rules/deliveries { Placed }
import ../rules/fasting { Fast }
import ../rules/gaps
import ../rules/ledger { Misfit }
import ../rules/silo { Delivery }
import ../rules/units { Pellet }
import ../rules/words
import ../setup/keeping
import ../setup/unread
import ../silos/outlook
import ./cursor

live awaited = deliveries.all(book.farm.silos)
  .filter(it => not it.delivery.has_arrived)
  .sorted_by(it => it.delivery.day)

live fasts = (copy book.fish.fasts).sorted_by(it => it.plan.day)

pub view Notices() {
  <ul class="notices" aria-label="Needs attention">
    <FirstSteps/>
    <UnrecordedFeed/>
    for misfit in gaps.unsettled_misfits(book.fish, book.today) key misfit.movement.id {
      <UnusedWeight misfit={misfit}/>
    }
    for fast in @fasts key fast.plan.id {
      <PlanNotices fast={fast}/>
    }
    for placed in @awaited key placed.delivery.id { <Booking placed={placed}/> }
    for pellet in Pellet.all { <FedFromNowhere pellet={pellet}/> }
  </ul>
}

view Notice(text: Str, button: Str, on.click) {
  <li class="warning">
    <p>{text}</p><button class="small" on.click={on.click()}>{button}</button>
  </li>
}

view FirstSteps() {
  silos = book.farm.silos

  if book.is_unreadable {
    <Notice
      text="The saved records couldn't be read, so this is the example. Restore a backup under Farm."
      button="Download them"
      on.click={unread.download()}
    />
  } else if book.farm.is_example {
    <Notice
      text="This is an example farm, to try things on."
      button="Start my own"
      on.click={keeping.start_afresh()}
    />
  }
  if book.farm.movements.is_empty() {
    <Notice
      text="There are no fish yet. Begin with what each pen holds."
      button="Stock a pen"
      on.click={forms.open(:new_stocking)}
    />
  }
  if not silos.is_empty()
      and silos.all(silo => silo.soundings.is_empty() and silo.deliveries.is_empty()) {
    <Notice
      text="The silos count as empty until you enter what they hold."
      button="Enter level"
      on.click={forms.open(:sounding(0))}
    />
  }
}

view UnrecordedFeed() {
  missing = gaps.unrecorded_feed(book.fish, book.today)
  (pen, day) = missing.first() else return

  <Notice
    text="{missing.size.with_noun("feed figure is", "feed figures are")} missing from the last two weeks. The table's rations are assumed."
    button="Show"
    on.click={
      cursor.go_to_feed(pen, day)
      Window.focus("pens")
    }
  />
}

view UnusedWeight(misfit: Misfit) {
  movement = misfit.movement

  if not book.farm.movements.has(movement) { return }

  name = "{describe.movement(book.farm, movement)}, {words.day(movement.day)}"
  to = book.farm.pens[movement.to].name

  <Notice
    text="{name}. {describe.unused_weight(book.farm, misfit)}. A sample in {to} would set its weight."
    button="Change"
    on.click={forms.open(:movement(movement))}
  />
}

view PlanNotices(fast: Fast) {
  plan = fast.plan

  if not book.farm.plans.has(plan) { return }

  name = "The plan to {describe.aim_of(book.farm, plan)}"
  dated = "{name}, {words.day(plan.day)}."

  if plan.day == book.today {
    <Notice
      text="{name} is due today."
      button="Record it"
      on.click={forms.open(:completion(plan))}
    />
  }
  if describe.plan_trouble(book.farm, book.fish, plan, book.today) is some(why) {
    if plan.day < book.today {
      <Notice text="{dated} {why}" button="Record it" on.click={forms.open(:completion(plan))}/>
    } else {
      <Notice text="{dated} {why}" button="Change" on.click={forms.open(:plan(plan))}/>
    }
  }
  if gaps.day_broken(fast, book.farm.pens[plan.pen]) is some(day) {
    <Notice
      text="{dated} Its fast was broken by feed on {words.day(day)}."
      button="Change"
      on.click={forms.open(:plan(plan))}
    />
  }
}

view Booking(placed: Placed) {
  delivery = placed.delivery
  silo = book.farm.silos.get(placed.silo) else return
  load = "{words.tonnes(delivery.kg)} of {delivery.pellet.label()} for {silo.name}"
  trouble = book.forecast.arrival(placed.silo, delivery).map(outlook.trouble) else none

  if delivery.day == book.today and trouble is none {
    <Notice text="{load} is due today." button="It has arrived" on.click={mark_arrived(placed)}/>
  } else if trouble is some(why) {
    <Notice
      text="{load}, {words.day(delivery.day)}. {why}"
      button="Change"
      on.click={forms.open(:delivery(placed))}
    />
  }
}

fn mark_arrived(placed: Placed) {
  arrived = Placed { ..placed, delivery: Delivery { ..placed.delivery, has_arrived: true } }
  book.try_change(farm => deliveries.put(edit farm.silos, arrived, book.today))
}

view FedFromNowhere(pellet: Pellet) {
  kg = gaps.fed_from_nowhere(book.farm.silos, book.forecast, pellet, book.today)

  if kg == 0 or book.farm.silos.is_empty() { return }

  likeliest = outlook.ahead[0].silos.find_where(silo => silo.morning.pellet == pellet) else 0

  <Notice
    text="The pens have had {words.tonnes(kg)} more {pellet.label()} than the silos held. Is a delivery or a level missing?"
    button="Enter level"
    on.click={forms.open(:sounding(likeliest))}
  />
}
