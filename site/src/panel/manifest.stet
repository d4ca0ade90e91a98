// Everyone and everything aboard, with the weights that add up to the load.
import ../rules/guests { Guest }
import ../rules/shaft
import ../rules/shift { Shift, operator_kg }

pub view Manifest(shift: Shift) {
  <section class="manifest" aria-label="Aboard">
    <ul>
      <li><span>"You"<small>"At the lever"</small></span><b>"{operator_kg} kg"</b></li>
      for guest in shift.guests {
        if guest.place != :aboard { continue }
        <li>
          <span>
            {describe(guest)}
            <small>
              "To {shaft.floor_name(guest.to)} · ±{guest.kind.tolerance_mm} mm{condition(guest)}"
            </small>
          </span>
          <b>"{guest.weight_kg()} kg"</b>
        </li>
      }
    </ul>
  </section>
}

fn describe(guest: Guest) -> Text { "{guest.name} and {guest.kind.luggage}" }

fn condition(guest: Guest) -> Text {
  match guest.kind {
    :tea_cart => " · {guest.tea_percent()}% of the tea"
    :sleepwalker if guest.sleep == 0 => " · awake"
    :sleepwalker => " · wakes in {guest.sleep.with_noun("clunk", "clunks")}"
    else => ""
  }
}
