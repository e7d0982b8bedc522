// The line above the grid, which explains the current cell.
import ../book
import ../rules/farm { Entry, Meal }
import ../rules/units { Pellet }
import ../rules/words
import ./cursor
import ./explain

pub view Inspector() {
  pen = book.farm.pens[cursor.line.pen]

  <div class="inspector">
    <strong>"{pen.name}, {words.day(cursor.day)}"</strong>
    <p role="status">{explain.cell(book.farm, cursor.line, cursor.day, book.fish, book.today)}</p>
    if cursor.line.measure == :feed and pen.entry(cursor.day).feed_given() is some(meal) {
      <select aria-label="Pellet that was fed" value={meal.pellet} on.change={set_pellet(value)}>
        for pellet in Pellet.all { <option value={pellet.name}>{pellet.label()}</option> }
      </select>
    }
  </div>
}

// A barge often finishes its old size before it changes to the table's.
fn set_pellet(pellet: Pellet) {
  book.try_change(farm => {
    edit pen = farm.pens[cursor.line.pen]
    entry = pen.entry(cursor.day)
    pen.set_entry(cursor.day, Entry {
      ..entry,
      meal: entry.meal.map(meal => Meal { ..meal, pellet }),
    })
  })
}
