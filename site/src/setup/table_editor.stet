// The feeding table, as a grid that can be typed or pasted into.
import browser
import fields
import extra/data_table { Column, FilterOption }
import extra/data_table/grid
import ../book
import ../parts { PelletBadge }
import ../rules/feeding { Band, BandGrams, FeedingTable }
import ../rules/refusal { Refusal, refuse }
import ../rules/units { Pellet }
import ./table_cells { FcrCell, GramsCell, RateCell }

// The grid needs a field for each column, so the rates are named by their temperatures.
data Row {
  // The cursor keeps to a row by this, so it stays the same when the row's weight is retyped. A row
  // that's read from the saved table starts with its weight, and a new one with `id_for_new_row`.
  id: Int,
  from_grams: GramsCell,
  pellet: Pellet,
  fcr: FcrCell,
  at_2: RateCell,
  at_4: RateCell,
  at_6: RateCell,
  at_8: RateCell,
  at_10: RateCell,
  at_12: RateCell,
  at_14: RateCell,
  at_16: RateCell,
  at_18: RateCell,
}

Row is fields.Fields

pub view TableEditor() {
  // The rows as each change here has left them. The saved table is sorted, so these have the order
  // that it's shown in, even after an Undo.
  var versions: List<List<Row>> = []

  live rows: List<Row> = @versions.last_where(it => bands_of(it) == book.farm.table.bands)
    else book.farm.table.bands.map(band => row_of(band.from_grams, band))
  live table = data_table.table(@rows, row => "{row.id}", columns(), is_paged: false)
  live cursor =
    grid.cursor(@table, can_edit: (_, _) => true, on.edit: save(value.map(it => it.after)))

  fn change(make_change: fn(edit List<Row>) fails Refusal) {
    var revised = copy @rows
    is_saved = book.try_change(farm => {
      make_change(edit revised)
      farm.table = table_of(bands_of(revised))
    })

    if is_saved { @versions.push(revised) }
  }

  fn save(edited: [Row]) {
    change(all => all = all.map(row => edited.first_where(it => it.id == row.id) else row))
  }

  // The focus is nowhere for a moment as it moves within the table. If it's the whole window that's
  // left, as to copy from a spreadsheet, the table keeps it.
  action sort_if_left() {
    restart if running

    _ = await Window.next_frame()
    if document.active_element?.closest(".feeding-table") is none {
      for edit version in @versions { version.sort_by(row => row.from_grams.value) }
    }
  }

  // A cell's field is removed as it loses the focus, so `on.focusout` wouldn't hear of that.
  <section
    class="panel full-width feeding-table"
    on.mount={element.on_blur(_ => sort_if_left(), capture: true)}
  >
    <header>
      <hgroup>
        <h2>"Feeding table"</h2>
        <p>
          "A day's feed, in percent of the fish's weight. FCR is the kilograms of feed for one of growth. "
          "Type or paste your feed supplier's figures over these."
        </p>
      </hgroup>
      <div class="row">
        <button class="small" on.click={change(all => add_row(edit all))}>"Add a row"</button>
        <button class="small" disabled={@rows.size == 1} on.click={change(all => _ = all.pop())}>
          "Remove the last row"
        </button>
      </div>
    </header>
    <grid.Grid
      table={@table}
      cursor={@cursor}
      label="Feeding table"
      class="pin-first"
      tabindex="-1"
      style.max-height="50rem"
      on.mount={focus_without_scrolling(element)}
    >
      view cell(row, field) {
        if field == "pellet" {
          <PelletBadge pellet={row.pellet}/>
        } else {
          "{@table.cell_text(row, field)}"
        }
      }
      view editor(editing) {
        options = editing.options.filter(option => option != size_with_comma())
        <grid.Editor cursor={@cursor} editing={grid.Editing { ..editing, options }}/>
      }
    </grid.Grid>
  </section>
}

// The grid takes the focus when a cell is pressed, which would scroll other rows under the pointer.
// It doesn't if it has the focus already.
fn focus_without_scrolling(frame: HTMLElement) {
  frame.on_mousedown(event => {
    pressed = event.target?.as<Element>() else return
    if pressed.closest("input, select") is none {
      pressed.closest("table")?.focus(prevent_scroll: true)
    }
  }, capture: true)
}

// The grid reads a pasted size by its label, so this is among its choices, but isn't shown.
fn size_with_comma() -> FilterOption { FilterOption { value: Pellet.mm4_5.name, label: "4,5 mm" } }

fn columns() -> List<Column> {
  var sizes = Pellet.all.map(pellet => FilterOption { value: pellet.name, label: pellet.label() })
  sizes.push(size_with_comma())
  var all: List<Column> = [
    data_table.column("from_grams", "From (g)", sortable: false, width: 96, numeric: true),
    data_table.column("pellet", "Pellet", sortable: false, options: sizes, width: 130),
    data_table.column("fcr", "FCR", sortable: false, width: 88, numeric: true),
  ]

  for degrees in 2..=18 by 2 {
    all.push(
      data_table.column("at_{degrees}", "{degrees} °C", sortable: false, width: 88, numeric: true)
    )
  }

  all
}

fn row_of(id: Int, band: Band) -> Row {
  [at_2, at_4, at_6, at_8, at_10, at_12, at_14, at_16, at_18] =
    band.rates.map(value => RateCell { value }) else panic("a band has nine rates")
  Row {
    id,
    from_grams: GramsCell { value: band.from_grams },
    pellet: band.pellet,
    fcr: FcrCell { value: band.fcr },
    at_2,
    at_4,
    at_6,
    at_8,
    at_10,
    at_12,
    at_14,
    at_16,
    at_18,
  }
}

fn Row.band(self) -> Band {
  rates = [@at_2, @at_4, @at_6, @at_8, @at_10, @at_12, @at_14, @at_16, @at_18].map(it => it.value)
  Band { from_grams: @from_grams.value, pellet: @pellet, fcr: @fcr.value, rates }
}

fn bands_of(rows: [Row]) -> List<Band> {
  rows.map(row => row.band()).sorted_by(band => band.from_grams)
}

fn add_row(edit rows: List<Row>) {
  heaviest = bands_of(rows)[rows.size - 1]
  from_grams =
    BandGrams.of(heaviest.from_grams + 500) else refuse("The table already reaches 20 kg.")
  rows.push(row_of(id_for_new_row(rows, from_grams), Band { ..heaviest, from_grams }))
}

// Its weight is the id that it would get if another tab's change had the rows read again, so the
// cursor can stay with it. But a row that has been made lighter may still have that id, so the new
// one is also above all the others.
fn id_for_new_row(rows: [Row], from_grams: BandGrams) -> Int {
  max(from_grams, 1 + (rows.map(row => row.id).max() else 0))
}

fn table_of(bands: [Band]) -> FeedingTable {
  if not feeding.covers_every_weight(bands) {
    refuse("The table has to start at 0 g, and no two rows can have the same weight.")
  }

  FeedingTable { bands }
}
