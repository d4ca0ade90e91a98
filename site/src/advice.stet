// The line under the scene, which says what's happening or what to do next.
import ./rules/car { GateRefusal }
import ./rules/guests { Guest }
import ./rules/hoist { Drive }
import ./rules/logbook { Crossing }
import ./rules/shaft { floor_name }
import ./rules/shift { Shift }
import ./words

pub table on_refusal(refusal: GateRefusal) -> Str {
  :moving         => "The gate is locked until the car has stopped."
  :between_floors => "The gate is locked between floors."
}

// What goes before the advice in Full house: who has just left, and whether the calls have stopped.
pub fn news(shift: Shift, just_left: [Guest]) -> Text {
  var said = ""
  if just_left is [guest] {
    said.add("{guest.name} took the stairs from {floor_name(guest.from)}. ")
  } else if just_left is [.., last] {
    others = just_left[..just_left.size - 1].map(guest => guest.name).join(", ")
    said.add("{others} and {last.name} took the stairs. ")
  }

  if shift.have_calls_stopped() { said.add("The calls have stopped. ") }
  said
}

pub fn on_shift(shift: Shift, setting: Drive) -> Text {
  if setting != 0 and shift.car.is_gate_unlocked() {
    return "The motor is cut out while the gate is open. Shut the gate first."
  }

  if shift.car.inch is some(inch) {
    when = if shift.car.is_gate_shut() { "" } else { ", once the gate has shut" }
    return "Inching {inch.way.name}{when}."
  }

  has_tea = shift.guests.any(guest => guest.place == :aboard and guest.kind == :tea_cart)
  if has_tea and shift.car.is_skidding() { return "The tea is spilling!" }
  if shift.crossing() is some(crossing) { return on_crossing(crossing) }
  if shift.car.machine.speed == 0 and at_landing(shift) is some(advice) { return advice }
  if shift.car.is_gate_unlocked() {
    "Shut the gate. {next_errand(shift)}"
  } else {
    next_errand(shift)
  }
}

fn on_crossing(crossing: Crossing) -> Text {
  way = if crossing.guest.place == :aboard { "in" } else { "out" }
  "{crossing.guest.name} gets {way}, and tips {words.money(crossing.tip.cents())}."
}

// Speaks for whoever will cross first, or else for whoever is the easiest to please. It goes by
// where the car will settle, or it would say "too high" and "too low" by turns as the car bounced.
fn at_landing(shift: Shift) -> Text? {
  here = shift.guests_for(shift.car.floor())
  step = shift.car.resting_mm() - shaft.landing_mm(shift.car.floor())
  easiest = try here.min_by(other => (Int(shift.verdict_at(other, step)), -other.kind.tolerance_mm))
  guest = if shift.first_to_cross(step) is some(index) { shift.guests[index] } else { easiest }
  is_open = shift.car.is_gate_unlocked()
  nudge = if is_open { "Shut the gate and nudge" } else { "Nudge" }
  limit = "{guest.name}, who takes {guest.kind.tolerance_mm} mm"

  match shift.verdict_at(guest, step) {
    :willing if is_open => "Mind the step, please."
    :willing if shift.car.is_bouncing() => "Nearly there. Let the bouncing die down."
    :willing => "That will do for {guest.name}. Open the gate."
    :too_high => "Too high for {limit}. {nudge} the car down."
    :too_low => "Too low for {limit}. {nudge} the car up."
    :no_room => "There's no room for {guest.name} until someone gets out."
  }
}

// The nearest floor where someone can get in or out.
fn next_errand(shift: Shift) -> Text {
  errands = shift.guests
    .filter(guest => shift.verdict_of(guest) != :no_room)
    .filter_map(guest => (guest, try guest.next_stop()))

  (guest, floor) = errands.min_by(((_, stop)) => (stop - shift.car.floor()).abs())
    else return "Nobody is ringing just now."

  if guest.place == :aboard {
    "Take {guest.name} to {floor_name(floor)}.{care_for(guest)}"
  } else {
    "{guest.name} is ringing from {floor_name(floor)}."
  }
}

fn care_for(guest: Guest) -> Text {
  match guest.kind {
    :tea_cart => " Slow down before you brake."
    :sleepwalker if guest.sleep == 1 => " One more clunk will wake them."
    :sleepwalker if guest.sleep > 1 => " {guest.sleep} more clunks will wake them."
    :wheelchair => " Stop dead level."
    else => ""
  }
}

// What a new operator is told on the way up to the day's first guest.
pub const first_lesson =
  "Hold ↑ or drag the lever up. Let go as the white chalk line reaches floor 3."

pub fn is_first_trip(shift: Shift) -> Bool {
  shift.book.approaches.is_empty() and shift.car.floor() < 3
}
