// The main screen, with the sheet and its toolbar.
import icons { Icon }
import ../rules/words
import ./cursor
import ./pens { PenGrid }
import ./period

pub view SheetScreen() {
  <div class="sheet-screen">
    <section class="sheet" aria-label="Feed sheet">
      <div class="toolbar"><Turner/></div>
      <PenGrid/>
    </section>
  </div>
}

view Turner() {
  step = min(period.count, 7)

  <div class="turner">
    <button
      class="ghost icon small"
      aria-label="Earlier days"
      disabled={period.first == period.earliest_first}
      on.click={period.turn(-step)}
    >
      <Icon name={icons.chevron_left}/>
    </button>
    <button class="ghost small" on.click={cursor.go_to_today()}>"Go to today"</button>
    <button
      class="ghost icon small"
      aria-label="Later days"
      disabled={period.first == period.latest_first}
      on.click={period.turn(step)}
    >
      <Icon name={icons.chevron_right}/>
    </button>
    <h2>"{words.date(period.first)} – {words.date_with_year(period.last)}"</h2>
  </div>
}
