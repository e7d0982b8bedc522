// How the fish are growing, and how well the feed has become growth.
import extra/data_table
import ../book
import ../parts { PelletBadge }
import ../rules/units { Hundredths }
import ../rules/words { number, tonnes }
import ./chart { WeightChart }
import ./report { HarvestRow, PenRow, WeighingRow }

pub view GrowthScreen() {
  <div class="growth-screen">
    <WeightChart/>
    <Pens/>
    <Harvests/>
    <Weighings/>
  </div>
}

view Pens() {
  live rows = report.pens(book.farm, book.fish, book.today)
  live columns = [
    data_table.column("name", "Pen"),
    data_table.column("fish", "Fish"),
    data_table.column("grams", "Weight"),
    data_table.column("biomass_kg", "Biomass"),
    data_table.column("lost_lately", "Lost in 7 days"),
    data_table.column("pellet", "Pellet"),
    data_table.column("next_size", "Next size", sortable: false, width: 220),
  ]
  live table = data_table.table(@rows, row => "{row.number}", @columns, is_paged: false)

  <section class="panel pens-today">
    <header>
      <hgroup>
        <h2>"Pens today"</h2>
        <p>
          "{number(@rows.sum(row => row.fish))} fish, weighing {tonnes(@rows.sum(row => row.biomass_kg))} in all"
        </p>
      </hgroup>
    </header>
    <data_table.Table table={@table} label="Pens today" cell={PenCell}/>
  </section>
}

view PenCell(row: PenRow, field: Text) {
  match field {
    "name" => <strong>{row.name}</strong>
    "fish" => "{number(row.fish)}"
    "grams" => if row.grams is some(grams) { "{number(grams)} g" }
    "biomass_kg" => "{tonnes(row.biomass_kg)}"
    "lost_lately" => "{number(row.lost_lately)}"
    "pellet" => if row.pellet is some(pellet) { <PelletBadge pellet={pellet}/> }
    else => "{row.next_size}"
  }
}

view Weighings() {
  live columns = [
    data_table.column("date", "Date"),
    data_table.column("pen", "Pen", filter: true),
    data_table.column("measured", "Weighed"),
    data_table.column("estimated", "Estimate"),
    data_table.column("days", "Days"),
    data_table.column("fed_kg", "Feed"),
    data_table.column("growth_kg", "Growth"),
    data_table.column("biological", "FCR"),
    data_table.column("expected", "Table's FCR"),
    data_table.column("economic", "Economic FCR"),
  ]
  live table = data_table.table(
    report.weighings(book.farm, book.fish),
    row => "{row.number} {row.date}",
    @columns,
    default_sort: "-date",
  )

  <section class="panel weighings">
    <header>
      <hgroup>
        <h2>"Sample weighings"</h2>
        <p>
          "FCR is the feed for each kilogram of growth since the last weighing, so lower is better. "
          "The economic FCR leaves out the fish that died."
        </p>
      </hgroup>
      <data_table.Filter table={@table} field="pen"/>
    </header>
    <data_table.Table
      table={@table}
      label="Sample weighings"
      cell={WeighingCell}
      empty="No samples yet. Type one in a pen's Weight row on the sheet."
    />
    <data_table.Footer table={@table}/>
  </section>
}

view WeighingCell(row: WeighingRow, field: Text) {
  match field {
    "date" => "{words.date_with_year(row.date.day_number())}"
    "pen" => "{row.pen}"
    "measured" => <strong>"{number(row.measured)} g"</strong>
    "estimated" => "{number(row.estimated)} g"
    "days" => "{row.days}"
    "fed_kg" => {
      "{tonnes(row.fed_kg)}"
      if row.assumed_kg > 0 {
        <small class="warning">" ({tonnes(row.assumed_kg)} assumed)"</small>
      }
    }
    "growth_kg" => "{tonnes(row.growth_kg)}"
    "biological" => <span class="badge {verdict(row)}">{ratio_text(row.biological)}</span>
    "expected" => "{ratio_text(row.expected)}"
    else => "{ratio_text(row.economic)}"
  }
}

view Harvests() {
  live rows = report.harvests(book.farm, book.fish)
  live columns = [
    data_table.column("date", "Date"),
    data_table.column("pen", "Pen"),
    data_table.column("status", "Status"),
    data_table.column("fish", "Fish"),
    data_table.column("estimated", "Estimate"),
    data_table.column("weighed", "Slaughterhouse"),
    data_table.column("grams", "Tonnes"),
    data_table.column("biological", "FCR"),
    data_table.column("economic", "Economic FCR"),
  ]
  live table = data_table.table(
    @rows,
    row => "{row.status.name} {row.number}",
    @columns,
    default_sort: "-date",
  )

  <section class="panel harvests">
    <header>
      <hgroup>
        <h2>"Harvests"</h2>
        <p>{total(@rows, :done)}</p>
        <p>{total(@rows, :planned)}</p>
      </hgroup>
    </header>
    <data_table.Table
      table={@table}
      label="Harvests"
      cell={HarvestCell}
      empty="No harvests yet. Use Add to record or plan one."
    />
    <data_table.Footer table={@table}/>
  </section>
}

fn total(all: [HarvestRow], status: report.Status) -> Text {
  rows = all.filter(row => row.status == status)
  "{status.label}: {number(rows.sum(row => row.fish))} fish, {tonnes(rows.sum(row => row.grams) / 1000)}"
}

view HarvestCell(row: HarvestRow, field: Text) {
  match field {
    "date" => "{words.date_with_year(row.date.day_number())}"
    "pen" => "{row.pen}"
    "status" => "{row.status.label}"
    "fish" => "{number(row.fish)}"
    "estimated" => "{weight_text(row.estimated)}"
    "weighed" => "{weight_text(row.weighed)}"
    "grams" => <strong>"{tonnes(row.grams / 1000)}"</strong>
    "biological" => "{ratio_text(row.biological)}"
    else => "{ratio_text(row.economic)}"
  }
}

fn weight_text(grams: Int?) -> Text { grams.map(it => "{number(it)} g") else "–" }

fn ratio_text(ratio: Hundredths?) -> Text { ratio.map(it => "{it}") else "–" }

// A sample is too rough for a difference of less than 0.05 to mean much.
fn verdict(row: WeighingRow) -> Literal {
  (some(found), some(expected)) = (row.biological, row.expected) else return "as-expected"
  if found >= expected + 0.05 {
    "warning"
  } else if found <= expected - 0.05 {
    "success"
  } else {
    "as-expected"
  }
}
