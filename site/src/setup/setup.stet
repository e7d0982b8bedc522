// The farm's pens, silos and usual temperatures.
import icons { Icon }
import time
import widgets/dialog
import ../book
import ../paste_guard
import ../rules/amounts
import ../rules/layout
import ../rules/refusal { refuse }
import ./keeping { Keeping }
import ./table_editor { TableEditor }

pub view SetupScreen() {
  <div class="setup-screen" on.paste={paste_guard.refuse_several_figures(event)}>
    <Keeping/>
    <Pens/>
    <Silos/>
    <Normals/>
    <TableEditor/>
  </div>
}

view Pens() {
  <section class="panel">
    <header>
      <h2>"Pens"</h2>
      <button class="small" on.click={book.try_change(farm => layout.add_pen(edit farm))}>
        "Add a pen"
      </button>
    </header>
    for index, pen in book.farm.pens key index {
      <div class="setup-row">
        <input
          aria-label="Name of pen {index + 1}"
          value={Text(pen.name)}
          on.change={book.try_change(farm => farm.pens[index].name = layout.name_from(value))}
        />
        <RemoveButton
          name={pen.name}
          on.remove={book.try_change(farm => layout.remove_pen(edit farm, index))}
        />
      </div>
    }
  </section>
}

view Silos() {
  <section class="panel">
    <header>
      <h2>"Silos"</h2>
      <button class="small" on.click={book.try_change(farm => layout.add_silo(edit farm))}>
        "Add a silo"
      </button>
    </header>
    for index, silo in book.farm.silos key index {
      <div class="setup-row">
        <input
          aria-label="Name of silo {index + 1}"
          value={Text(silo.name)}
          on.change={book.try_change(farm => farm.silos[index].name = layout.name_from(value))}
        />
        <div class="input">
          <input
            aria-label="Capacity of {silo.name}"
            inputmode="numeric"
            value="{silo.capacity}"
            on.change={set_capacity(index, value)}
          />
          <span>"kg"</span>
        </div>
        <RemoveButton name={silo.name} on.remove={remove_silo(index)}/>
      </div>
    }
    <p class="muted">
      "The number is its capacity. A silo holds the pellet size of its latest delivery or level."
    </p>
  </section>
}

fn set_capacity(silo: Size, text: Str) {
  book.try_change(farm => farm.silos[silo].capacity = amounts.load_kg(text, "A capacity"))
}

// It ignores the second half of a double click, which would hit the row that moves up.
view RemoveButton(name: Str, on.remove) {
  <button
    class="ghost icon"
    aria-label="Remove {name}"
    on.click={if event.click_count <= 1 { on.remove() }}
  >
    <Icon name={icons.trash_2}/>
  </button>
}

action remove_silo(index: Size) {
  skip if running

  silo = copy book.farm.silos[index]
  if not silo.deliveries.is_empty() or not silo.soundings.is_empty() {
    detail = "Its deliveries and levels go with it."
    if not await dialog.confirm(
      "Remove {silo.name}?",
      detail: detail,
      accept: "Remove",
      is_destructive: true,
    ) {
      return
    }
  }

  book.try_change(farm => {
    if farm.silos.get(index) != silo { refuse("That silo has just been changed in another tab.") }
    _ = farm.silos.remove(index)
  })
}

view Normals() {
  <section class="panel">
    <header>
      <hgroup>
        <h2>"Usual water temperature"</h2>
        <p>
          "In °C at mid-month. A projection starts at a pen's last reading, and drifts to these."
        </p>
      </hgroup>
    </header>
    <div class="months">
      for month, temperature in book.farm.normals.months key month {
        <label>
          {time.month_names[month]}
          <input inputmode="decimal" value="{temperature}" on.change={set_normal(month, value)}/>
        </label>
      }
    </div>
  </section>
}

fn set_normal(month: Size, text: Str) {
  book.try_change(farm => farm.normals.months[month] = amounts.temperature(text))
}
