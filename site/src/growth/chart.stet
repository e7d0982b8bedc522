// Each pen's weight over time, against the pellet sizes that it grows through.
import ../book
import ../rules/words
import ./plot { Scale, bottom, left, right, top }

pub view WeightChart() {
  live scale = plot.scale(book.fish, book.today)

  <section class="panel">
    <header>
      <hgroup>
        <h2>"Average weight"</h2>
        <p>"Dots are sample weighings, and dashes are the projection."</p>
      </hgroup>
    </header>
    <div class="chart">
      <svg viewBox="0 0 1080 344" role="img" aria-label="Each pen's average weight, by date">
        <Backdrop scale={@scale}/>
        for pen in 0..book.farm.pens.size { <PenLine scale={@scale} pen={pen}/> }
        for (pen, y) in @scale.labels(book.fish) key pen {
          <text class="name" x={right + 8.0} y={y + 4.0}>
            {book.farm.pens[pen].name}
            <tspan>" {words.number(book.fish.on(@scale.last)[pen].fish.fish_grams())} g"</tspan>
          </text>
        }
        for i, (pen, x, y) in @scale.early_labels(book.fish, book.today) key i {
          <text class="name" x={x + 6.0} y={y + 4.0}>{book.farm.pens[pen].name}</text>
        }
      </svg>
    </div>
  </section>
}

view Backdrop(scale: Scale) {
  for zone in scale.zones(book.farm.table) key zone.from_grams {
    (high, low) = (scale.y(zone.to_grams), scale.y(zone.from_grams))
    <g class="zone pellet-{zone.pellet.name}">
      <rect x={left} y={high} width={right - left} height={low - high}/>
      if low - high >= 13.0 {
        <text x={right - 6.0} y={low - 4.0}>{zone.pellet.label()}</text>
      }
    </g>
  }
  for grams in 0..=scale.heaviest by scale.step {
    <line class="rule" x1={left} x2={right} y1={scale.y(grams)} y2={scale.y(grams)}/>
    <text class="weight" x={left - 6.0} y={scale.y(grams) + 4.0}>"{words.number(grams)} g"</text>
  }
  for day in scale.month_starts() {
    <line class="rule" x1={scale.x(day)} x2={scale.x(day)} y1={top} y2={bottom + 4.0}/>
    <text class="month" x={scale.x(day)} y={bottom + 18.0}>{words.date(day)}</text>
  }
  <line class="now" x1={scale.x(book.today)} x2={scale.x(book.today)} y1={top} y2={bottom}/>
  <text class="month" x={scale.x(book.today)} y={top - 6.0}>"Today"</text>
}

view PenLine(scale: Scale, pen: Size) {
  <g class="pen-line" data-pen={pen}>
    <path class="so-far" d={scale.path(book.fish, pen, scale.first, book.today)}/>
    <path class="ahead" d={scale.path(book.fish, pen, book.today, scale.last)}/>
    for day in scale.first..=book.today {
      found = book.fish.on(day).get(pen)?.weighing else continue
      <circle cx={scale.x(day)} cy={scale.y(found.measured)} r="4.5">
        <title>"{words.number(found.measured)} g on {words.day(day)}"</title>
      </circle>
    }
  </g>
}
