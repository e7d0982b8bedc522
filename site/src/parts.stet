// Small views that several screens share.
import ./rules/units { Pellet }

pub view PelletBadge(pellet: Pellet) {
  <span class="pellet pellet-{pellet.name}">{pellet.label()}</span>
}
