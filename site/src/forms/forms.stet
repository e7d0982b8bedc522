// Which form is open, and the menu that opens them.
import icons { Icon }
import widgets/menus
import ../book
import ../rules/deliveries { Placed }
import ../rules/farm { Harvest, Movement, Plan }
import ./delivery_form { DeliveryForm }
import ./harvest_form { HarvestForm }
import ./movement_forms { StockingForm, TransferForm }
import ./plan_form { PlanForm }
import ./sounding_form { SoundingForm }

pub type Form =
  | new_stocking
  | new_transfer
  | movement(Movement)
  | new_harvest
  | harvest(Harvest)
  | new_plan
  | plan(Plan)
  | completion(Plan)
  | new_delivery
  | delivery(Placed)
  | sounding(silo: Size)

var current: Form? = none

pub fn open(form: Form) { @current = form }

fn close() { @current = none }

pub view OpenForm() {
  form = @current else return

  match form {
    :new_stocking => <StockingForm key={form} on.close={close()}/>
    :new_transfer => <TransferForm key={form} on.close={close()}/>
    :movement(original) => match original.origin {
      :stocked(_) => <StockingForm key={form} original={original} on.close={close()}/>
      :pen(_) => <TransferForm key={form} original={original} on.close={close()}/>
    }
    :new_harvest => <HarvestForm key={form} on.close={close()}/>
    :harvest(original) => <HarvestForm key={form} original={original} on.close={close()}/>
    :new_plan => <PlanForm key={form} on.close={close()}/>
    :plan(original) => <PlanForm key={form} original={original} on.close={close()}/>
    :completion(plan) => <HarvestForm key={form} completes={plan} on.close={close()}/>
    :new_delivery => <DeliveryForm key={form} on.close={close()}/>
    :delivery(placed) => <DeliveryForm key={form} original={placed} on.close={close()}/>
    :sounding(silo) => <SoundingForm key={form} first_choice={silo} on.close={close()}/>
  }
}

pub view AddMenu() {
  has_no_silo = book.farm.silos.is_empty()

  <menus.Menu class="add small">
    view label() { <Icon name={icons.plus}/>"Add" }
    <menus.MenuItem disabled={has_no_silo} on.click={open(:new_delivery)}>
      <Icon name={icons.ship}/>"Feed delivery"
    </menus.MenuItem>
    <menus.MenuItem disabled={has_no_silo} on.click={open(:sounding(0))}>
      <Icon name={icons.ruler}/>"Silo level"
    </menus.MenuItem>
    <menus.MenuItem on.click={open(:new_stocking)}>
      <Icon name={icons.fish}/>"Stocking"
    </menus.MenuItem>
    <menus.MenuItem disabled={book.farm.pens.size < 2} on.click={open(:new_transfer)}>
      <Icon name={icons.arrow_right_left}/>"Transfer"
    </menus.MenuItem>
    <menus.MenuItem on.click={open(:new_harvest)}>
      <Icon name={icons.anchor}/>"Harvest"
    </menus.MenuItem>
    <menus.MenuItem on.click={open(:new_plan)}>
      <Icon name={icons.calendar_clock}/>"Planned harvest"
    </menus.MenuItem>
  </menus.Menu>
}
