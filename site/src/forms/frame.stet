// What the forms share: the dialog, the way that it saves or shows a refusal, and the fields.
import time
import widgets/dialog
import ../book
import ../paste_guard
import ../rules/farm { Farm }
import ../rules/meanwhile { Subject }
import ../rules/refusal { Refusal, refuse }
import ../rules/units { Day, Pellet }

// One opening of a form, which lasts until it's saved or canceled.
pub helper opening(on.close) {
  var opened_on = copy book.farm

  // This is why the last try to save was refused.
  pub var problem = ""

  // Makes the change and closes the form, or else leaves it open with the refusal.
  pub fn save(make_change: fn(edit Farm) fails Refusal) {
    book.change(make_change) catch refused {
      @problem = refused.message
      return
    }

    close()
  }

  // Each form's change calls this before it touches the farm.
  pub fn check_other_tabs(farm: Farm, subject: Subject) {
    meanwhile.check(@opened_on, farm, subject)
  }

  pub fn close() { on.close() }
}

// What saving would lead to. Any `trouble` comes last, and makes it a warning.
pub data Preview { lines: List<Text> = [], trouble: Text? = none }

// `extra` is for a button such as Delete.
pub view FormDialog(
  form: opening,
  title: Str,
  accept: Str,
  preview: Preview? = none,
  on.submit,
  children: view(),
  extra: view(),
) {
  <dialog.Dialog class="form-dialog" aria-label={title} on.close={form.close()}>
    <form on.submit={on.submit()} on.paste={paste_guard.refuse_several_figures(event)}>
      <h2>{title}</h2>
      children()
      if preview is some(shown) { <PreviewBox preview={shown}/> }
      if not form.problem.is_empty() { <p class="alert danger" role="alert">{form.problem}</p> }
      <footer>
        extra()
        <button type="button" on.click={form.close()}>"Cancel"</button>
        <button class="primary">{accept}</button>
      </footer>
    </form>
  </dialog.Dialog>
}

view PreviewBox(preview: Preview) {
  <div class="alert effect" class.warning={preview.trouble is not none} role="status">
    <div>
      for line in preview.lines { <p>{line}</p> }
      if preview.trouble is some(text) { <p>{text}</p> }
    </div>
  </div>
}

// It's tied to text, which the form reads with one of the functions in rules/amounts.stet.
pub view WholeField(label: Str, edit text: Text, ...input) {
  <label>{label} <input inputmode="numeric" value={edit @text} .../></label>
}

pub view DateField(edit date: time.Date?) {
  <label>"Date" <input type="date" required value={edit @date}/></label>
}

pub view PelletField(edit pellet: Pellet) {
  <label>
    "Pellet"
    <select value={edit @pellet}>
      for choice in Pellet.all { <option value={choice.name}>{choice.label()}</option> }
    </select>
  </label>
}

pub view SiloField(edit silo: Size, on.change) {
  <label>
    "Silo"
    <select value={edit @silo} on.change={on.change()}>
      for index, choice in book.farm.silos key index {
        <option value={index}>{choice.name}</option>
      }
    </select>
  </label>
}

pub view PenField(label: Str, edit pen: Size) {
  <label>
    {label}
    <select value={edit @pen}>
      for index, choice in book.farm.pens key index { <option value={index}>{choice.name}</option> }
    </select>
  </label>
}

pub fn chosen_day(date: time.Date?) -> Day {
  units.day_of(date else refuse("Choose a date.")) else refuse("Check the date's year.")
}

// The size that a silo holds today, or last held, which is the likeliest to be entered for it.
pub fn usual_pellet(silo: Size) -> Pellet {
  book.forecast.on(book.today).silos.get(silo)?.morning.pellet else :mm6
}

pub fn first_pen_with_fish() -> Size {
  book.fish.on(book.today).find_where(pen => pen.fish.count > 0) else 0
}
