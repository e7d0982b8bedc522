// The main screen, with the sheet and its toolbar.
import icons { Icon }
import ../rules/words
import ../silos/lanes { SiloLanes }
import ../silos/ordering { OrderList }
import ../silos/picture { BargePicture }
import ./commands
import ./cursor
import ./inspector { Inspector }
import ./key { Key }
import ./notices { Notices }
import ./pens { PenGrid }
import ./period
import ./typing

// Midnight, a narrower window or a booking can turn the sheet. No key or button may then act on a
// day that's out of sight, so the cursor goes along, unless a figure is being typed in it.
task keep_cursor_in_sight {
  run while cursor.day < period.first or cursor.day > period.last

  if typing.is_in(cursor.cell) {
    period.reveal_day(cursor.day)
  } else {
    cursor.go_to_day(cursor.day.clamp(period.first, period.last))
  }
}

pub view SheetScreen() {
  <div class="sheet-screen">
    <section class="sheet" aria-label="Feed sheet">
      <div class="toolbar"><Turner/><BlockButtons/><RowChooser/></div>
      <Inspector/>
      <PenGrid/>
      <SiloLanes/>
    </section>
    <aside>
      <BargePicture/>
      <OrderList/>
      <Notices/>
      <Key/>
    </aside>
  </div>
}

view Turner() {
  step = min(period.count, 7)

  <div class="turner">
    <button
      class="ghost icon small"
      aria-label="Earlier days"
      disabled={period.first == period.earliest_first}
      on.click={cursor.turn_sheet(-step)}
    >
      <Icon name={icons.chevron_left}/>
    </button>
    <button class="ghost small" on.click={cursor.go_to_today()}>"Go to today"</button>
    <button
      class="ghost icon small"
      aria-label="Later days"
      disabled={period.first == period.latest_first}
      on.click={cursor.turn_sheet(step)}
    >
      <Icon name={icons.chevron_right}/>
    </button>
    <h2>"{words.date(period.first)} – {words.date_with_year(period.last)}"</h2>
  </div>
}

view BlockButtons() {
  <button
    class="small"
    data-tip="Records the projected ration as fed, in the selected days that have come"
    data-tip-keys="P"
    disabled={not commands.can_confirm}
    on.click={
      commands.confirm_rations()
      Window.focus("pens")
    }
  >
    <Icon name={icons.check}/>"Fed as planned"
  </button>
  <button
    class="small"
    data-tip="Applies to the selected pens and days"
    data-tip-keys="F"
    disabled={not commands.can_fast and not commands.can_end_fast}
    on.click={
      commands.toggle_fasting()
      Window.focus("pens")
    }
  >
    <Icon name={icons.ban}/>
    <span class="fasting-label">
      if commands.can_end_fast and not commands.can_fast { "End fasting" } else { "Mark fasting" }
    </span>
  </button>
}

view RowChooser() {
  <div class="segmented" role="group" aria-label="Rows">
    <button
      class="small"
      aria-pressed={not cursor.shows_only_feed}
      on.click={cursor.show_only_feed(false)}
    >
      "All rows"
    </button>
    <button
      class="small"
      aria-pressed={cursor.shows_only_feed}
      on.click={cursor.show_only_feed(true)}
    >
      "Feed only"
    </button>
  </div>
}
