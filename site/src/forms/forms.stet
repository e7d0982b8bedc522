// Which form is open, and the menu that opens them.
import icons { Icon }
import widgets/menus
import ../book
import ../rules/deliveries { Placed }
import ./delivery_form { DeliveryForm }
import ./sounding_form { SoundingForm }

pub type Form = new_delivery | delivery(Placed) | sounding(silo: Size)

var current: Form? = none

pub fn open(form: Form) { @current = form }

pub view OpenForm() {
  form = @current else return

  match form {
    :new_delivery => <DeliveryForm original={none} on.close={@current = none}/>
    :delivery(placed) => <DeliveryForm original={placed} on.close={@current = none}/>
    :sounding(silo) => <SoundingForm first_choice={silo} on.close={@current = none}/>
  }
}

pub view AddMenu() {
  has_no_silo = book.farm.silos.is_empty()

  <menus.Menu class="add small">
    view label() { <Icon name={icons.plus}/>"Add" }
    <menus.MenuItem disabled={has_no_silo} on.click={open(:new_delivery)}>
      <Icon name={icons.ship}/>"Feed delivery"
    </menus.MenuItem>
    <menus.MenuItem disabled={has_no_silo} on.click={open(:sounding(0))}>
      <Icon name={icons.ruler}/>"Silo level"
    </menus.MenuItem>
  </menus.Menu>
}
