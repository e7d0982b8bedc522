// The feeding table, as a grid that can be typed or pasted into.
import browser
import fields
import extra/data_table { Column, FilterOption }
import extra/data_table/grid
import ../book
import ../parts { PelletBadge }
import ../rules/feeding { Band, BandGrams, FeedingTable }
import ../rules/refusal { refuse }
import ../rules/units { Pellet }
import ./table_cells { FcrCell, GramsCell, RateCell }

// The grid needs a field for each column, so the rates are named by their temperatures.
data Row {
  position: Int,
  from_grams: GramsCell,
  pellet: Pellet,
  fcr: FcrCell,
  at_2: RateCell,
  at_4: RateCell,
  at_6: RateCell,
  at_8: RateCell,
  at_10: RateCell,
  at_12: RateCell,
  at_14: RateCell,
  at_16: RateCell,
  at_18: RateCell,
}

Row is fields.Fields

pub view TableEditor() {
  live rows = List.filled_by(book.farm.table.bands.size, i => row_of(i, book.farm.table.bands[i]))
  live table = data_table.table(@rows, row => "{row.position}", columns(), is_paged: false)
  live cursor =
    grid.cursor(@table, can_edit: (_, _) => true, on.edit: save(value.map(it => it.after)))

  <section class="panel full-width feeding-table">
    <header>
      <hgroup>
        <h2>"Feeding table"</h2>
        <p>
          "A day's feed, in percent of the fish's weight. FCR is the kilograms of feed for one of growth. "
          "Type or paste your feed supplier's figures over these."
        </p>
      </hgroup>
      <div class="row">
        <button class="small" on.click={add_row()}>"Add a row"</button>
        <button class="small" disabled={@rows.size == 1} on.click={remove_last_row()}>
          "Remove the last row"
        </button>
      </div>
    </header>
    <grid.Grid
      table={@table}
      cursor={@cursor}
      label="Feeding table"
      class="pin-first"
      style.max-height="50rem"
      on.mount={focus_without_scrolling(element)}
    >
      view cell(row, field) {
        if field == "pellet" {
          <PelletBadge pellet={row.pellet}/>
        } else {
          "{@table.cell_text(row, field)}"
        }
      }
      view editor(editing) {
        options = editing.options.filter(option => option != size_with_comma())
        <grid.Editor cursor={@cursor} editing={grid.Editing { ..editing, options }}/>
      }
    </grid.Grid>
  </section>
}

// The grid takes the focus when a cell is pressed, which would scroll other rows under the pointer.
// It doesn't if it has the focus already.
fn focus_without_scrolling(frame: HTMLElement) {
  frame.on_mousedown(event => {
    pressed = event.target?.as<Element>() else return
    if pressed.closest("input, select") is none {
      pressed.closest("table")?.focus(prevent_scroll: true)
    }
  }, capture: true)
}

// The grid reads a pasted size by its label, so this is among its choices, but isn't shown.
fn size_with_comma() -> FilterOption { FilterOption { value: Pellet.mm4_5.name, label: "4,5 mm" } }

fn columns() -> List<Column> {
  var sizes = Pellet.all.map(pellet => FilterOption { value: pellet.name, label: pellet.label() })
  sizes.push(size_with_comma())
  var all: List<Column> = [
    data_table.column("from_grams", "From (g)", sortable: false, width: 96, numeric: true),
    data_table.column("pellet", "Pellet", sortable: false, options: sizes, width: 130),
    data_table.column("fcr", "FCR", sortable: false, width: 88, numeric: true),
  ]

  for degrees in 2..=18 by 2 {
    all.push(
      data_table.column("at_{degrees}", "{degrees} °C", sortable: false, width: 88, numeric: true)
    )
  }

  all
}

fn row_of(position: Int, band: Band) -> Row {
  [at_2, at_4, at_6, at_8, at_10, at_12, at_14, at_16, at_18] =
    band.rates.map(value => RateCell { value }) else panic("a band has nine rates")
  Row {
    position,
    from_grams: GramsCell { value: band.from_grams },
    pellet: band.pellet,
    fcr: FcrCell { value: band.fcr },
    at_2,
    at_4,
    at_6,
    at_8,
    at_10,
    at_12,
    at_14,
    at_16,
    at_18,
  }
}

fn Row.band(self) -> Band {
  rates = [@at_2, @at_4, @at_6, @at_8, @at_10, @at_12, @at_14, @at_16, @at_18].map(it => it.value)
  Band { from_grams: @from_grams.value, pellet: @pellet, fcr: @fcr.value, rates }
}

fn save(rows: [Row]) {
  book.try_change(farm => {
    var bands = copy farm.table.bands
    for row in rows { bands[row.position] = row.band() }
    farm.table = table_of(bands)
  })
}

fn add_row() {
  book.try_change(farm => {
    last = farm.table.bands[farm.table.bands.size - 1]
    from_grams = BandGrams.of(last.from_grams + 500) else refuse("The table already reaches 20 kg.")
    farm.table.bands.push(Band { ..last, from_grams })
  })
}

fn remove_last_row() {
  book.try_change(farm => farm.table = table_of(farm.table.bands[..farm.table.bands.size - 1]))
}

fn table_of(unsorted: [Band]) -> FeedingTable {
  bands = unsorted.sorted_by(band => band.from_grams)
  if not feeding.covers_every_weight(bands) {
    refuse("The table has to start at 0 g, and no two rows can have the same weight.")
  }

  FeedingTable { bands }
}
