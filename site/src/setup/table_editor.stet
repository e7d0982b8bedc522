// The feeding table, as a grid that can be typed or pasted into.
import fields
import extra/data_table { Column, FilterOption }
import extra/data_table/grid
import ../book
import ../parts { PelletBadge }
import ../rules/feeding { Band, BandGrams, Fcr, FeedingTable, Rate }
import ../rules/refusal { refuse }
import ../rules/units { Pellet }

// The grid needs a field for each column, so the rates are named by their temperatures.
data Row {
  position: Int,
  from_grams: BandGrams,
  pellet: Pellet,
  fcr: Fcr,
  at_2: Rate,
  at_4: Rate,
  at_6: Rate,
  at_8: Rate,
  at_10: Rate,
  at_12: Rate,
  at_14: Rate,
  at_16: Rate,
  at_18: Rate,
}

Row is fields.Fields

pub view TableEditor() {
  live rows = List.filled_by(book.farm.table.bands.size, i => row_of(i, book.farm.table.bands[i]))
  live table = data_table.table(@rows, row => "{row.position}", columns(), is_paged: false)
  live cursor =
    grid.cursor(@table, can_edit: (_, _) => true, on.edit: save(value.map(it => it.after)))

  <section class="panel full-width feeding-table">
    <header>
      <hgroup>
        <h2>"Feeding table"</h2>
        <p>
          "A day's feed, in percent of the fish's weight. FCR is the kilograms of feed for one of growth. "
          "Type or paste your feed supplier's figures over these."
        </p>
      </hgroup>
      <div class="row">
        <button class="small" on.click={add_row()}>"Add a row"</button>
        <button class="small" disabled={@rows.size == 1} on.click={remove_last_row()}>
          "Remove the last row"
        </button>
      </div>
    </header>
    <grid.Grid
      table={@table}
      cursor={@cursor}
      label="Feeding table"
      class="pin-first"
      style.max-height="50rem"
    >
      view cell(row, field) {
        if field == "pellet" {
          <PelletBadge pellet={row.pellet}/>
        } else {
          "{@table.cell_text(row, field)}"
        }
      }
    </grid.Grid>
  </section>
}

fn columns() -> List<Column> {
  sizes = Pellet.all.map(pellet => FilterOption { value: pellet.name, label: pellet.label() })
  var all: List<Column> = [
    data_table.column("from_grams", "From (g)", sortable: false, width: 96),
    data_table.column("pellet", "Pellet", sortable: false, options: sizes, width: 130),
    data_table.column("fcr", "FCR", sortable: false, width: 88),
  ]

  for degrees in 2..=18 by 2 {
    all.push(data_table.column("at_{degrees}", "{degrees} °C", sortable: false, width: 88))
  }

  all
}

fn row_of(position: Int, band: Band) -> Row {
  [at_2, at_4, at_6, at_8, at_10, at_12, at_14, at_16, at_18] =
    band.rates else panic("a band has nine rates")
  (from_grams, pellet, fcr) = (band.from_grams, band.pellet, band.fcr)
  Row {
    position,
    from_grams,
    pellet,
    fcr,
    at_2,
    at_4,
    at_6,
    at_8,
    at_10,
    at_12,
    at_14,
    at_16,
    at_18,
  }
}

fn Row.band(self) -> Band {
  rates: List<Rate> = [@at_2, @at_4, @at_6, @at_8, @at_10, @at_12, @at_14, @at_16, @at_18]
  Band { from_grams: @from_grams, pellet: @pellet, fcr: @fcr, rates }
}

fn save(rows: [Row]) {
  book.try_change(farm => {
    var bands = copy farm.table.bands
    for row in rows { bands[row.position] = row.band() }
    farm.table = table_of(bands)
  })
}

fn add_row() {
  book.try_change(farm => {
    last = farm.table.bands[farm.table.bands.size - 1]
    from_grams = BandGrams.of(last.from_grams + 500) else refuse("The table already reaches 20 kg.")
    farm.table.bands.push(Band { ..last, from_grams })
  })
}

fn remove_last_row() {
  book.try_change(farm => farm.table = table_of(farm.table.bands[..farm.table.bands.size - 1]))
}

fn table_of(unsorted: [Band]) -> FeedingTable {
  bands = unsorted.sorted_by(band => band.from_grams)
  if not feeding.covers_every_weight(bands) {
    refuse("The table has to start at 0 g, and no two rows can have the same weight.")
  }

  FeedingTable { bands }
}
