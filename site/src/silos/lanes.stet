// A lane for each silo, under the sheet's days, that shows its level falling and its deliveries.
import icons { Icon }
import ../book
import ../forms/forms
import ../parts { PelletBadge }
import ../rules/barge { Arrival, SiloDay }
import ../rules/deliveries { Placed }
import ../rules/orders
import ../rules/silo { Silo }
import ../rules/units { Day }
import ../rules/words
import ../sheet/period
import ./moving
import ./outlook

pub view SiloLanes() {
  <section class="lanes" aria-label="Silos by day">
    <div class="lane totals">
      <h3>"All pens " <small>"t/day"</small></h3>
      <div class="track" id="daily-totals">
        for day in period.days {
          <span class.today={day == book.today}>
            {words.in_tonnes(book.fish.on(day).sum(pen => pen.meal.kg))}
          </span>
        }
      </div>
    </div>
    for index, silo in book.farm.silos key index { <Lane index={index} silo={silo}/> }
  </section>
}

view Lane(index: Size, silo: Silo) {
  prospect = outlook.prospects.get(index) else return
  dates = outlook.dates(prospect, orders.refill(outlook.ahead, book.today, index))
  days = period.days.map(day => book.forecast.on(day).silos[index])
  now = outlook.ahead[0].silos[index].morning

  <div class="lane" data-silo={index}>
    <div class="lane-name">
      <strong>{silo.name}</strong>
      if now.kg > 0 and now.pellet is some(pellet) { <PelletBadge pellet={pellet}/> }
      <small>
        for i, phrase in dates key i {
          if i < dates.size - 1 { <span>"{phrase},"</span> " " } else { <span>{phrase}</span> }
        }
      </small>
    </div>
    <div class="track">
      for i, day in period.days key day { <Level silo={silo} day={day} state={days[i]}/> }

      // They keep one order, since a chip that changed places with another would lose the focus.
      arrivals = days.flat_map(day => day.arrivals).sorted_by(arrival => arrival.delivery.id)
      for i, arrival in arrivals key arrival.delivery.id {
        above = arrivals[..i].count(other => other.delivery.day == arrival.delivery.day)
        <DeliveryChip index={index} silo={silo} arrival={arrival} above={above}/>
      }
    </div>
  </div>
}

// The number is the tonnes that are left in the evening, and the slope is the day's feeding.
view Level(silo: Silo, day: Day, state: SiloDay) {
  runs_out = state.morning.kg > 0 and state.evening.kg == 0

  <span
    class="level"
    class.today={day == book.today}
    class.monday={units.date_of(day).weekday() == 1}
    class.runs-out={runs_out}
    class.sounded={silo.soundings.has(day)}
    data-ahead={day - book.today}
  >
    if state.morning.kg > 0 and state.morning.pellet is some(pellet) {
      (start, end) = (depth(state.morning.kg, silo), depth(state.evening.kg, silo))
      <svg
        class="pellet-{pellet.name}"
        viewBox="0 0 1 100"
        preserveAspectRatio="none"
        aria-hidden="true"
      >
        <polygon points="0,100 0,{start} 1,{end} 1,100"/>
        <line x1="0" y1={start} x2="1" y2={end}/>
      </svg>
      <span>
        if runs_out { "empty" } else { {words.in_tonnes(state.evening.kg)} }
      </span>
    }
  </span>
}

// How far the feed is below the top of the silo, in percent.
fn depth(kg: Int, silo: Silo) -> F64 { F64(1000 - min(kg * 1000 / silo.capacity, 1000)) / 10.0 }

// `above` is how many other chips are stacked over this one, on the same day.
view DeliveryChip(index: Size, silo: Silo, arrival: Arrival, above: Int) {
  delivery = arrival.delivery
  load = "{words.tonnes(delivery.kg)} of {delivery.pellet.label()}"

  <button
    class="plain delivery pellet-{delivery.pellet.name}"
    class.arrived={delivery.has_arrived}
    class.troubled={outlook.trouble(arrival) is not none}
    style.margin-top="{above * 18}px"
    style.left="{(F64(delivery.day - period.first) + 0.5) * 100.0 / F64(period.count)}%"
    aria-label="{load} to {silo.name} on {words.day(delivery.day)}"
    data-tip={
      if not delivery.has_arrived and not moving.drag.is_lifted {
        "Drag to another day, or click to change"
      } else {
        none
      }
    }
    on.click={forms.open(:delivery(Placed { silo: index, delivery }))}
    on.pointerdown={moving.press(delivery, event)}
    on.keydown.left.prevent={moving.nudge(delivery, -1)}
    on.keydown.right.prevent={moving.nudge(delivery, 1)}
  >
    <Icon name={if delivery.has_arrived { icons.check } else { icons.ship }}/>
    {words.tonnes(delivery.kg)}
  </button>
}
