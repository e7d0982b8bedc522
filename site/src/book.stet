// The open farm: where it's saved, the one way to change it, and what's projected from it.
import locale
import storage
import extra/undo
import widgets/toasts
import ./rules/barge
import ./rules/checked { CheckedFarm }
import ./rules/deliveries
import ./rules/example
import ./rules/farm { Farm }
import ./rules/files
import ./rules/refusal { Refusal, refuse }
import ./rules/silo { Silo }
import ./rules/units { Day }

pub const storage_key = "farm"

// The sheet can be turned back at least this far, even on a farm with no records.
const days_behind = 28

// A delivery that's being dragged, and the day that it's over.
pub data Trial { id: Int, day: Day }

pub var today = current_day()
pub var trial: Trial? = none
var history = undo.History<CheckedFarm>.new(max_steps: 100)

// Undo would erase another tab's work, so the history ends there.
live saved = storage.slot(
  storage_key,
  example.farm_on(@today),
  from_text: files.read_backup,
  on.outside_change: @history.clear(),
)

pub live farm: Farm = @saved.value
pub live last_day: Day = @today + units.days_ahead

live projection = checked.project(@farm, @today - days_behind, @last_day, today: @today) catch _ {
  panic("`save` and `read_backup` are proved to let through only a farm whose records agree")
}

pub live fish = @projection.fish
pub live forecast = barge.run(silos_with(@farm, @trial), @fish, @today)

pub live is_unreadable = @saved.is_unreadable
pub live can_undo = @history.can_undo()
pub live can_redo = @history.can_redo()

// The page stays open on the barge overnight.
task follow_the_date {
  loop {
    await sleep(1m)
    @today = current_day()
  }
}

fn current_day() -> Day {
  date = locale.local_date(Clock.now()) else panic("the device has a time zone")
  units.day_of(date) else panic("the device's clock is set to this century")
}

fn silos_with(base: Farm, moving: Trial?) -> List<Silo> {
  var silos = base.silos
  if moving is some(held) { deliveries.move(edit silos, held.id, held.day) }
  silos
}

pub fn try_out(moving: Trial?) { @trial = moving }

// A tab that was frozen has missed what the others saved meanwhile, and mustn't write over that.
fn save(accepted: CheckedFarm) fails Refusal {
  shown = copy @farm
  @saved.change(newest => {
    if newest != shown {
      refuse("Another tab has changed the records. Check them, and try again.")
    }

    newest = accepted.farm
  })
}

// Makes the whole change, as one step for Undo, or else none of it.
pub fn change(make_change: fn(edit Farm) fails Refusal) fails Refusal {
  var revised = copy @farm
  make_change(edit revised)
  if revised == @farm { return }
  accepted = checked.project(revised, @today, @today).checked
  before = copy @projection.checked
  save(accepted)
  @history.record(before)
}

// The same, for a control that has no form to show a refusal in.
pub fn try_change(make_change: fn(edit Farm) fails Refusal) -> ignorable Bool {
  change(make_change) catch refused {
    report(refused)
    return false
  }

  true
}

pub fn undo_change() {
  var revised = copy @projection.checked
  if @history.undo(edit revised) {
    save(revised) catch refused { report(refused) }
  }
}

pub fn redo_change() {
  var revised = copy @projection.checked
  if @history.redo(edit revised) {
    save(revised) catch refused { report(refused) }
  }
}

fn report(refused: Refusal) { toasts.show(refused.message, kind: :error) }
