// Works in the feeding table at random, beside a plain list of rows that only leaving it sorts.
import random { Rng }
import test_tabs { BrowserTab, css }
import ../driver { go_to, open_farm, press_each, saved_farm, shown, table_cell, today, type_keys }
import ../rules/farm { Farm }
import ../rules/feeding { Band, FeedingTable }
import ../rules/fixtures { small_farm }
import ../rules/units { Hundredths }

with test_tabs

type Step = type_weight | type_fcr | paste_weights | add_row | remove_row | undo | leave

// `line` is the cursor's row, and `earlier` has the rows before each change since coming in.
type Model { rows: List<Band>, line: Int = 1, earlier: List<List<Band>> = [] }

fn by_weight(rows: [Band]) -> List<Band> { rows.sorted_by(row => row.from_grams) }

// Takes back a change that the table refuses.
fn Model.change(edit self, how: fn(edit List<Band>)) {
  before = copy @rows
  how(edit @rows)
  weights = Set.of(@rows.map(row => row.from_grams))
  if weights.size < @rows.size or not weights.has(0) { @rows = before }
  if @rows != before { @earlier.push(before) }
}

fn Model.press_enter(edit self, tab: BrowserTab) {
  tab.press("enter")
  @line = min(@line + 1, @rows.size - 1)
}

fn Model.click_a_weight(edit self, tab: BrowserTab, edit dice: Rng) {
  @line = dice.below(@rows.size)
  tab.click(table_cell(@line, 0))
}

// There are few weights, so that some are refused, and some go from one row to another.
fn draw_weight(edit dice: Rng) -> feeding.BandGrams { 50 * dice.between(1, 20) }

// Each step begins and ends with the cursor on a weight.
fn Model.act(edit self, tab: BrowserTab, step: Step, edit dice: Rng) {
  line = @line
  match step {
    :type_weight => {
      grams = draw_weight(edit dice)
      type_keys(tab, "{grams}")
      @change(rows => rows[line].from_grams = grams)
      @press_enter(tab)
    }
    :type_fcr => {
      fcr = Hundredths.units(dice.between(50, 500))
      press_each(tab, "right right")
      type_keys(tab, "{fcr}")
      press_each(tab, "tab home")
      @change(rows => rows[line].fcr = fcr)
    }
    :paste_weights => {
      weights = List.filled_by(min(2, @rows.size - line), _ => draw_weight(edit dice))
      tab.paste(css(".feeding-table [role='grid']"), weights.map(it => "{it}").join("\n"))
      @change(rows => {
        for i, grams in weights { rows[line + i].from_grams = grams }
      })
    }
    :add_row => {
      tab.click("Add a row")
      heaviest = by_weight(@rows)[@rows.size - 1]
      @change(rows => rows.push(Band { ..heaviest, from_grams: heaviest.from_grams + 500 }))
      @line = @rows.size - 1
      tab.click(table_cell(@line, 0))
    }
    :remove_row => if @rows.size > 3 {
      tab.click("Remove the last row")
      @change(rows => rows.truncate(rows.size - 1))
      @click_a_weight(tab, edit dice)
    }
    :undo => if @earlier.pop() is some(rows) {
      tab.press("ctrl+z")
      @rows = rows
      if line >= @rows.size { @click_a_weight(tab, edit dice) }
    }
    :leave => {
      tab.click("Name of pen 1")
      (@rows, @earlier) = (by_weight(@rows), [])
      @click_a_weight(tab, edit dice)
    }
  }
}

test "a figure changes just the cursor's cell and is saved at once, and only leaving moves a row" {
  set_time_limit(5m)
  var dice = random.new(each(0..3)), model = Model { rows: feeding.standard.bands[..5] }
  tab = open_farm(Farm { ..small_farm(today), table: FeedingTable { bands: model.rows } })
  go_to(tab, "Farm")
  tab.click(table_cell(model.line, 0))

  var steps = Step.all[..] + Step.all + [:type_weight, :type_weight, :type_fcr, :undo]
  dice.shuffle(edit steps)
  for step in steps {
    model.act(tab, step, edit dice)
    expect saved_farm(tab)?.table.bands == by_weight(model.rows)
    expect shown(tab, ".feeding-table td:is(:nth-child(1), :nth-child(3))")
      == model.rows.flat_map(row => ["{row.from_grams}", "{row.fcr}"])
  }
}
