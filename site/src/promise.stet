// What a bride can count on once she has accepted.
import ../../share/holding { days_before_release }

pub view Promise() {
  <p class="muted promise">
    "Once you accept a place, nobody can take it from you, with one exception. If the shop disables your account, we'll email you, and once it has stayed disabled for {days_before_release} days in a row, the fitter can release your place."
  </p>
}
