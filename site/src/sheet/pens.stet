// Draws the grid of pens and days.
import extra/data_table/cells { Cell }
import ../book
import ../parts { PelletBadge }
import ../rules/units { Day }
import ../rules/words
import ./clipboard
import ./cursor
import ./figures { Line }
import ./keyboard
import ./marks { Marks }
import ./period
import ./pointing
import ./typing { Editor }

pub view PenGrid() {
  <table
    id="pens"
    class="days-table"
    role="grid"
    tabindex="0"
    aria-label="Pens and days"
    aria-multiselectable="true"
    aria-activedescendant={cursor.id_of(cursor.cell)}
    on.keydown={if not event.in_text_field and keyboard.press(event) { event.prevent_default() }}
    on.click={pointing.open_if_second_tap()}
    on.pointercancel={pointing.cancel_tap()}
    on.paste={if not event.in_text_field { clipboard.paste(event.text) }}
  >
    <colgroup><col class="pen-column"/><col class="measure-column"/></colgroup>
    <thead>
      <tr>
        <th colspan="2" class="corner">"Pen"</th>
        for day in period.days { <DayHeading day={day}/> }
      </tr>
    </thead>
    <tbody>
      for index, line in cursor.lines key line {
        <tr class="line-{line.measure.name}" data-pen={line.pen}>
          if line.measure == :feed { <PenHeading pen={line.pen} rows={cursor.measures.size}/> }
          <th scope="row" class="measure">
            {line.measure.label} <small>" {line.measure.unit}"</small>
          </th>
          for day in period.days { <FigureCell index={index} line={line} day={day}/> }
        </tr>
      }
    </tbody>
  </table>
}

view DayHeading(day: Day) {
  date = units.date_of(day)

  <th scope="col" class="day" class.today={day == book.today} class.monday={date.weekday() == 1}>
    <button
      class="plain"
      tabindex="-1"
      aria-label={words.day(day)}
      on.click={
        cursor.select_day(day, event.shift)
        Window.focus("pens")
      }
    >
      <small>
        if day == book.today { "Today" } else { {words.weekday(day)} }
      </small>
      if day == period.first or date.day == 1 { {words.date(day)} } else { "{date.day}" }
    </button>
  </th>
}

view PenHeading(pen: Size, rows: Size) {
  name = book.farm.pens.get(pen)?.name else return
  now = book.fish.on(book.today)[pen]

  <th scope="rowgroup" rowspan={rows} class="pen">
    <strong>{name}</strong>
    if now.fish.count == 0 {
      <small>"No fish"</small>
    } else {
      <small>"{words.number(now.fish.count)} fish"</small>
      <PelletBadge pellet={now.meal.pellet}/>
    }
  </th>
}

// A browser moves a tap to the nearest element that hears the mouse. So each cell needs a handler
// of its own for that, or an open cell's field would get its neighbors' taps.
view FigureCell(index: Size, line: Line, day: Day) {
  live here = Cell { line: index, column: day }
  live is_current = cursor.cell == @here
  live is_selected = cursor.block.has(@here)

  if line.pen >= book.farm.pens.size { return }

  pen = book.fish.on(day)[line.pen]
  figure = figures.at(book.farm, line, day, book.fish, book.today)
  is_fed = line.measure == :feed and pen.meal.kg > 0

  <td
    id={cursor.id_of(@here)}
    class="figure {figure.kind.name} pellet-{pen.meal.pellet.name}"
    class.fed={is_fed}
    class.short={is_fed and runs_short(pen.meal.pellet, day)}
    class.moved={line.measure == :losses and has_movement(line.pen, day)}
    class.today={day == book.today}
    class.monday={units.date_of(day).weekday() == 1}
    class.current={@is_current}
    aria-selected={@is_selected}
    data-ahead={day - book.today}
    on.pointerdown={pointing.press(@here, event)}
    on.mousemove={pointing.drag_to(@here, event)}
    on.dblclick={typing.begin(none)}
  >
    if typing.is_in(@here) { <Editor placeholder={figure.text}/> } else { {figure.text} }
    if line.measure == :feed { <Marks pen={line.pen} day={day}/> }
    if line.measure == :losses and figure.kind == :blank and changes_size(line.pen, day) {
      <span class="new-size">{pen.meal.pellet.label()}</span>
    }
  </td>
}

fn runs_short(pellet: units.Pellet, day: Day) -> Bool {
  day >= book.today and book.forecast.on(day).demand(pellet).lacking > 0
}

fn has_movement(pen: Size, day: Day) -> Bool {
  book.farm.movements.any(movement => movement.day == day and movement.touches(pen))
}

fn changes_size(pen: Size, day: Day) -> Bool {
  if day <= book.today { return false }
  before = book.fish.on(day - 1)[pen]
  now = book.fish.on(day)[pen]
  before.fish.count > 0 and now.fish.count > 0 and before.meal.pellet != now.meal.pellet
}
