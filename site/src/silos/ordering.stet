// How much of each size to order, to feed the pens for a chosen number of weeks.
import storage
import widgets/toasts
import ../book
import ../forms/forms
import ../parts { PelletBadge }
import ../rules/orders { Order }
import ../rules/units { Day, Pellet }
import ../rules/words

type Weeks = Int where 1 <= it <= 12

live weeks = storage.slot("weeks to order for", Weeks(3))
live through: Day = book.today + @weeks.value * 7 - 1

live sizes_in_use: List<Order> = Pellet.all
  .map(pellet => orders.order(book.forecast.between(book.today, @through), book.today, pellet))
  .filter(order => order.wanted > 0)

pub view OrderList() {
  <section class="panel orders" aria-label="To order">
    <header>
      <hgroup><h2>"To order"</h2><p>"to feed through {words.day(@through)}"</p></hgroup>
      <select aria-label="Period to order for" value={@weeks.value} on.change={choose_weeks(value)}>
        for count in [1, 2, 3, 4, 6, 8, 12] {
          <option value={count}>{count.with_noun("week", "weeks")}</option>
        }
      </select>
    </header>
    if @sizes_in_use.is_empty() { <p class="muted">"No pen needs feed in this period."</p> }
    <ul>
      for order in @sizes_in_use { <OrderRow order={order}/> }
    </ul>
  </section>
}

view OrderRow(order: Order) {
  <li>
    <PelletBadge pellet={order.pellet}/>
    if order.short_from is some(day) {
      <div>
        <strong>{words.tonnes(order.kg)}</strong>
        <small class="danger">
          "Short from {words.day(day)}, {words.days_ahead(day - book.today)}"
        </small>
      </div>
      <button
        class="small"
        aria-label="Book {order.pellet.label()}"
        disabled={book.farm.silos.is_empty()}
        on.click={start_booking(order)}
      >
        "Book"
      </button>
    } else {
      <div>
        <strong class="success">"Covered"</strong>
        <small>"The pens will eat {words.tonnes(order.wanted)}"</small>
      </div>
    }
  </li>
}

fn choose_weeks(count: Weeks) { @weeks.set(count) }

fn start_booking(order: Order) {
  placed = orders.offer(book.farm.silos, book.fish, book.today, @through, order.pellet) else {
    toasts.show("No silo is free for {order.pellet.label()} while it's short.", kind: :error)
    return
  }

  forms.open(:delivery(placed))
}
