// The dialog and the fields that the forms share.
import time
import widgets/dialog
import ../book
import ../pasting
import ../rules/refusal { refuse }
import ../rules/units { Day, Pellet }

// `problem` is why the last try was refused, and `extra` is for a button such as Delete.
pub view FormDialog(
  title: Str,
  accept: Str,
  problem: Str,
  on.submit,
  on.close,
  children: view(),
  extra: view(),
) {
  <dialog.Dialog class="form-dialog" aria-label={title} on.close={on.close()}>
    <form on.submit={on.submit()} on.paste={pasting.refuse_several_figures(event)}>
      <h2>{title}</h2>
      children()
      if not problem.is_empty() { <p class="alert danger" role="alert">{problem}</p> }
      <footer>
        extra()
        <button type="button" on.click={on.close()}>"Cancel"</button>
        <button class="primary">{accept}</button>
      </footer>
    </form>
  </dialog.Dialog>
}

pub view DateField(edit date: time.Date?) {
  <label>"Date" <input type="date" required value={edit @date}/></label>
}

pub view PelletField(edit pellet: Pellet) {
  <label>
    "Pellet"
    <select value={edit @pellet}>
      for choice in Pellet.all { <option value={choice.name}>{choice.label()}</option> }
    </select>
  </label>
}

pub view SiloField(edit silo: Size, on.change) {
  <label>
    "Silo"
    <select value={edit @silo} on.change={on.change()}>
      for index, choice in book.farm.silos key index {
        <option value={index}>{choice.name}</option>
      }
    </select>
  </label>
}

pub view PenField(label: Str, edit pen: Size) {
  <label>
    {label}
    <select value={edit @pen}>
      for index, choice in book.farm.pens key index { <option value={index}>{choice.name}</option> }
    </select>
  </label>
}

pub fn chosen_day(date: time.Date?) -> Day {
  units.day_of(date else refuse("Choose a date.")) else refuse("Check the date's year.")
}

// The size that a silo holds today, or last held, which is the likeliest to be entered for it.
pub fn usual_pellet(silo: Size) -> Pellet {
  book.forecast.on(book.today).silos.get(silo)?.morning.pellet else :mm6
}

pub fn first_pen_with_fish() -> Size {
  book.fish.on(book.today).find_where(pen => pen.fish.count > 0) else 0
}
