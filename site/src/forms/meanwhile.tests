import test_tabs { BrowserTab, css }
import ../driver {
  AddForm, cell, fill_form, in_logbook, open_farm, open_small_farm, save_as_another_tab, saved_farm,
  send_form, shown, today,
}
import ../rules/deliveries
import ../rules/farm { Entry, Farm, Harvest, Movement, Pen }
import ../rules/fixtures { plan_for, small_farm }
import ../rules/ids
import ../rules/layout
import ../rules/movements
import ../rules/silo { Delivery, Silo }

with test_tabs

// The first pen and the first silo are unused, so they can be removed, and the others move up.
fn farm_in_use() -> Farm {
  Farm {
    ..small_farm(today),
    pens: ["Unused", "North", "South", "East"].map(name => Pen { name }),
    movements: List.filled_by(3, i => Movement {
      id: i + 1,
      day: today,
      origin: :stocked(1000),
      to: 3 - i,
      count: 500 + i,
    }),
    harvests: [Harvest { id: 1, day: today, pen: 2, count: 30 }],
    plans: [plan_for(today, count: 40)],
    silos: [
      Silo { name: "Unused", capacity: 20_000 },
      Silo {
        name: "Port",
        capacity: 20_000,
        deliveries: [Delivery { id: 1, day: today, pellet: :mm6, kg: 800 }],
      },
      Silo { name: "Starboard", capacity: 20_000 },
    ],
  }
}

type Work =
  | figure
  | stocking
  | transfer
  | correction
  | booking
  | rebooking
  | deletion
  | level
  | harvest
  | changed_harvest
  | plan
  | changed_plan
  | completion

// Stops just short of saving.
fn begin(tab: BrowserTab, work: Work) {
  match work {
    :figure => {
      tab.click(cell(1, "losses", 0))
      tab.press("7")
    }
    :stocking => fill_form(tab, :stocking, [("Pen", "North"), ("Average weight (g)", "100")])
    :transfer => fill_form(tab, :transfer, [("From", "North"), ("To", "South")])
    :correction => in_logbook(tab, "Change", "stocked in North")
    :booking => fill_form(tab, :delivery, [("Silo", "Port")])
    :level => fill_form(tab, :level, [("Silo", "Port")])
    :rebooking | :deletion => tab.click(css(".delivery"))
    :harvest => fill_form(tab, :harvest, [])
    :changed_harvest => tab.click("30 fish harvested from South")
    :plan => fill_form(tab, :plan, [])
    :changed_plan => tab.click("Plan to harvest 40 fish from North")
    :completion => tab.click("Record it")
  }

  if work is not (:figure | :booking | :rebooking | :deletion | :level) {
    tab.type("Number of fish", "70")
  }

  if work is :booking | :rebooking | :level { tab.type("Amount (kg)", "700") }
}

fn finish(tab: BrowserTab, work: Work) {
  match work {
    :figure => tab.press("enter")
    :deletion => tab.click("Delete")
    else => tab.click(css("dialog .primary"))
  }
}

type Meanwhile = additions | removals | new_numbers | corrections

fn happen(edit farm: Farm, meanwhile: Meanwhile) {
  match meanwhile {
    :additions => {
      layout.add_pen(edit farm)
      layout.add_silo(edit farm)
      farm.pens[3].set_entry(today, Entry { losses: 2 })
    }
    :removals => {
      layout.remove_pen(edit farm, 0)
      _ = farm.silos.remove(0)
    }
    :new_numbers => {
      movements.remove(edit farm, 3)
      movements.put(edit farm, Movement { ..farm.movements[0], id: ids.new_id }, today)
      delivery = Delivery { id: ids.new_id, day: today, pellet: :mm9, kg: 900 }
      deliveries.remove(edit farm.silos, 1)
      deliveries.put(edit farm.silos, deliveries.Placed { silo: 2, delivery }, today)
      farm.harvests.clear()
      farm.plans.clear()
    }
    :corrections => {
      farm.movements[2].origin = :stocked(1100)
      farm.silos[1].deliveries[0].has_arrived = true
      farm.harvests[0].weighed = 1100
      farm.plans[0].day += 1
    }
  }
}

test "work that's left open is saved if another tab only adds to the farm" {
  set_time_limit(3m)
  work = each(Work.all)
  alone = open_farm(farm_in_use())
  begin(alone, work)
  finish(alone, work)
  var both = saved_farm(alone) else panic("the page saves a farm that it can read")
  expect both != farm_in_use()
  happen(edit both, :additions)
  alone.close()

  expect after_interruption(work, :additions) == both
}

test "work that's left open changes nothing once its pen, silo or record is another" {
  set_time_limit(3m)
  (work, meanwhile) = each(
    Work.all.map(work => (work, Meanwhile.removals))
      + [
        Work.correction,
        :rebooking,
        :deletion,
        :changed_harvest,
        :changed_plan,
        :completion,
      ].flat_map(work => [(work, Meanwhile.new_numbers), (work, Meanwhile.corrections)])
  )
  var theirs = farm_in_use()
  happen(edit theirs, meanwhile)
  expect after_interruption(work, meanwhile) == theirs
}

fn after_interruption(work: Work, meanwhile: Meanwhile) -> Farm? {
  var farm = farm_in_use()
  tab = open_farm(farm)
  begin(tab, work)
  happen(edit farm, meanwhile)
  save_as_another_tab(tab, farm)
  finish(tab, work)
  saved_farm(tab)
}

fn expect_refusal(tab: BrowserTab, button: Str, theirs: Farm, what: Str) {
  save_as_another_tab(tab, theirs)
  tab.click(button)
  expect shown(tab, "dialog .danger")
    == ["Another tab has changed {what}. Close this, and open it again."]
  expect saved_farm(tab) == theirs
}

test "a form says so if another tab has deleted its harvest or its plan" {
  (form, record, what) = each(
    (AddForm.harvest, "harvested from", "this harvest"),
    (AddForm.plan, "Plan to", "this plan"),
  )
  tab = open_small_farm()
  send_form(tab, form, [("Number of fish", "100")])
  in_logbook(tab, "Change", record)
  expect_refusal(tab, form.button, small_farm(today), what)
}

test "a silo's level is refused once another tab has removed a silo" {
  tab = open_small_farm()
  fill_form(tab, :level, [("Amount (kg)", "100")])
  var theirs = small_farm(today)
  theirs.silos.truncate(2)
  expect_refusal(tab, "Save level", theirs, "the silos")
}
