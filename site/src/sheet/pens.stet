// The grid of pens and days.
import ../book
import ../parts { PelletBadge }
import ../rules/entries { Measure }
import ../rules/units { Day }
import ../rules/words
import ./figures { Line }
import ./period

live lines = figures.lines(book.farm.pens.size, Measure.all)

pub view PenGrid() {
  <table id="pens" class="days-table" aria-label="Pens and days">
    <colgroup><col class="pen-column"/><col class="measure-column"/></colgroup>
    <thead>
      <tr>
        <th colspan="2" class="corner">"Pen"</th>
        for day in period.days { <DayHeading day={day}/> }
      </tr>
    </thead>
    <tbody>
      for line in @lines key line {
        <tr class="line-{line.measure.name}" data-pen={line.pen}>
          if line.measure == :feed { <PenHeading pen={line.pen} rows={Measure.all.size}/> }
          <th scope="row" class="measure">
            {line.measure.label} <small>" {line.measure.unit}"</small>
          </th>
          for day in period.days { <FigureCell line={line} day={day}/> }
        </tr>
      }
    </tbody>
  </table>
}

view DayHeading(day: Day) {
  date = units.date_of(day)

  <th scope="col" class="day" class.today={day == book.today} class.monday={date.weekday() == 1}>
    <small>
      if day == book.today { "Today" } else { {words.weekday(day)} }
    </small>
    if day == period.first or date.day == 1 { {words.date(day)} } else { "{date.day}" }
  </th>
}

view PenHeading(pen: Size, rows: Size) {
  name = book.farm.pens.get(pen)?.name else return
  now = book.fish.on(book.today)[pen]

  <th scope="rowgroup" rowspan={rows} class="pen">
    <strong>{name}</strong>
    if now.fish.count == 0 {
      <small>"No fish"</small>
    } else {
      <small>"{words.number(now.fish.count)} fish"</small>
      <PelletBadge pellet={now.meal.pellet}/>
    }
  </th>
}

view FigureCell(line: Line, day: Day) {
  entry = book.farm.pens.get(line.pen)?.entry(day) else return
  pen = book.fish.on(day)[line.pen]
  figure = figures.figure(line.measure, entry, pen, day, book.today)
  is_fed = line.measure == :feed and pen.meal.kg > 0

  <td
    class="figure {figure.kind.name} pellet-{pen.meal.pellet.name}"
    class.fed={is_fed}
    class.short={
      is_fed and day >= book.today and book.forecast.on(day).demand(pen.meal.pellet).lacking > 0
    }
    class.today={day == book.today}
    class.monday={units.date_of(day).weekday() == 1}
    data-ahead={day - book.today}
  >
    {figure.text}
  </td>
}
