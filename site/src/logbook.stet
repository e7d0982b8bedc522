// Every stocking, transfer, harvest, plan, delivery and silo level, to look up, correct or delete.
import fields
import icons { Icon }
import time
import extra/data_table { DataTable }
import ./book
import ./describe
import ./forms/forms
import ./rules/deliveries
import ./rules/farm { Farm }
import ./rules/harvests
import ./rules/ids
import ./rules/ledger { Ledger }
import ./rules/movements
import ./rules/plans
import ./rules/units { Day }
import ./rules/words

type Kind = stocking | transfer | harvest | plan | delivery | booking | level

// `number` is the record's id, or the position of the silo for a level.
data Record { date: time.Date, kind: Kind, details: Text, number: Int }
Record is fields.Fields

pub view Logbook() {
  live columns = [
    data_table.column("date", "Date"),
    data_table.column("kind", "Kind", filter: true),
    data_table.column("details", "Details", sortable: false, cell_class: "wrap"),
    data_table.actions_column("Actions", width: 96),
  ]
  live table =
    data_table.table(records(book.farm, book.fish), id_of, @columns, default_sort: "-date")

  <section class="panel logbook">
    <header>
      <hgroup>
        <h2>"Logbook"</h2><p>"Fish and feed that came, went, or are planned or booked"</p>
      </hgroup>
    </header>
    <DataTable
      table={@table}
      label="Logbook"
      empty="Nothing is recorded yet. Use Add to stock a pen."
    >
      view cell(record, field) {
        match field {
          "date" => "{words.date_with_year(day_of(record))}"
          "actions" => <Actions record={record}/>
          else => "{@table.cell_text(record, field)}"
        }
      }
    </DataTable>
  </section>
}

// Delete ignores the second half of a double click, which would hit the row that moves up.
view Actions(record: Record) {
  <div class="actions">
    if record.kind != :level {
      <button
        class="ghost icon small"
        aria-label="Change {record.details}"
        data-tip="Change"
        on.click={change(record)}
      >
        <Icon name={icons.pencil}/>
      </button>
    }
    <button
      class="ghost icon small"
      aria-label="Delete {record.details}"
      data-tip="Delete"
      on.click={if event.click_count <= 1 { delete(record) }}
    >
      <Icon name={icons.trash_2}/>
    </button>
  </div>
}

fn id_of(record: Record) -> Text { "{record.kind.name} {record.number} {record.date}" }

fn day_of(record: Record) -> Day { record.date.day_number() }

fn records(farm: Farm, fish: Ledger) -> List<Record> {
  var found = farm.movements.map(movement => Record {
    date: units.date_of(movement.day),
    kind: if movement.origin is :pen(_) { :transfer } else { :stocking },
    details: describe.movement_in_full(farm, fish, movement),
    number: movement.id,
  })

  for harvest in farm.harvests {
    details = describe.harvest(farm, harvest)
    found.push(Record {
      date: units.date_of(harvest.day),
      kind: :harvest,
      details,
      number: harvest.id,
    })
  }

  for plan in farm.plans {
    fast = plan.degree_days.with_noun("degree-day", "degree-days")
    details = "Plan to {describe.aim_of(farm, plan)}, with a fast of {fast}"
    found.push(Record { date: units.date_of(plan.day), kind: :plan, details, number: plan.id })
  }

  for index, silo in farm.silos {
    for delivery in silo.deliveries {
      details = "{words.number(delivery.kg)} kg of {delivery.pellet.label()} to {silo.name}"
      kind: Kind = if delivery.has_arrived { :delivery } else { :booking }
      found.push(Record { date: units.date_of(delivery.day), kind, details, number: delivery.id })
    }

    for day, level in silo.soundings {
      details = "{words.number(level.kg)} kg of {level.pellet.label()} found in {silo.name}"
      found.push(Record { date: units.date_of(day), kind: :level, details, number: index })
    }
  }

  found
}

fn change(record: Record) {
  id = record.number
  forms.open(match record.kind {
    :stocking | :transfer => :movement(ids.find(book.farm.movements, id) else return)
    :harvest => :harvest(ids.find(book.farm.harvests, id) else return)
    :plan => :plan(ids.find(book.farm.plans, id) else return)
    :delivery | :booking => :delivery(deliveries.find(book.farm.silos, id) else return)
    :level => return
  })
}

fn delete(record: Record) {
  book.try_change(farm => match record.kind {
    :stocking | :transfer => movements.remove(edit farm, record.number)
    :harvest => harvests.remove(edit farm, record.number)
    :plan => plans.remove(edit farm, record.number, book.fish, book.today)
    :delivery | :booking => deliveries.remove(edit farm.silos, record.number)
    :level => _ = farm.silos[record.number].soundings.swap_remove(day_of(record))
  })
}
