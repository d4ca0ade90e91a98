// The line under the scene, which says what's happening or what to do next.
import ./rules/car { GateRefusal }
import ./rules/guests { Guest }
import ./rules/hoist { Drive }
import ./rules/logbook { Crossing }
import ./rules/shaft { floor_name }
import ./rules/shift { Shift }
import ./words

pub table on_refusal(refusal: GateRefusal) -> Str {
  :moving         => "The gate is locked until the car has stopped."
  :between_floors => "The gate is locked between floors."
}

pub fn on_shift(shift: Shift, lever: Drive) -> Text {
  if lever != 0 and shift.car.is_gate_wanted {
    return "The motor is cut out while the gate is open. Shut the gate first."
  }

  if shift.crossing() is some(crossing) { return on_crossing(crossing) }
  if shift.car.gate_refusal() is none and at_landing(shift) is some(advice) { return advice }
  if shift.car.is_gate_wanted { "Shut the gate. {next_errand(shift)}" } else { next_errand(shift) }
}

fn on_crossing(crossing: Crossing) -> Text {
  way = if crossing.guest.place == :aboard { "in" } else { "out" }
  "{crossing.guest.name} gets {way}, and tips {words.money(crossing.tip.cents())}."
}

// Speaks for whoever will cross here, or else for whoever is the easiest to please.
fn at_landing(shift: Shift) -> Text? {
  here = shift.guests_for(shift.car.floor())
  guest = try here.min_by(other => (Int(shift.verdict_of(other)), -other.kind.tolerance_mm))
  is_open = shift.car.is_gate_wanted
  nudge = if is_open { "Shut the gate and nudge" } else { "Nudge" }
  limit = "{guest.name}, who takes {guest.kind.tolerance_mm} mm"

  match shift.verdict_of(guest) {
    :willing if is_open => "Mind the step, please."
    :willing => "That will do for {guest.name}. Open the gate."
    :too_high => "Too high for {limit}. {nudge} the car down."
    :too_low => "Too low for {limit}. {nudge} the car up."
    :no_room => "There's no room for {guest.name} until someone gets out."
  }
}

// The nearest floor where someone can get in or out.
fn next_errand(shift: Shift) -> Text {
  errands = shift.guests
    .filter(guest => shift.verdict_of(guest) != :no_room)
    .filter_map(guest => (guest, try guest.next_stop()))

  (guest, floor) = errands.min_by(((_, stop)) => (stop - shift.car.floor()).abs())
    else return "Nobody is ringing just now."

  if guest.place == :aboard {
    "Take {guest.name} to {floor_name(floor)}."
  } else {
    "{guest.name} is ringing from {floor_name(floor)}."
  }
}
