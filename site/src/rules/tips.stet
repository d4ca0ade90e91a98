// What a guest hands over at the sill, in cents.
import ./guests { Guest, Kind }

// A step this small counts as dead level.
pub const dead_level_mm = 3

// A tip's three parts, which are for a small step, for speed, and for the tea or the sleep that's
// left. A loss has the same parts, since it's the rest of a perfect tip.
pub data Tip { step: Int = 0, speed: Int = 0, care: Int = 0 }

pub fn Tip.cents(self) -> Int { @step + @speed + @care }

fn Tip.minus(self, other: Tip) -> Tip {
  Tip { step: @step - other.step, speed: @speed - other.speed, care: @care - other.care }
}

pub fn total(list: [Tip]) -> Tip {
  Tip {
    step: list.sum(tip => tip.step),
    speed: list.sum(tip => tip.speed),
    care: list.sum(tip => tip.care),
  }
}

pub fn for_boarding(guest: Guest, step_mm: Int) -> Tip {
  claim 0 < result.step <= guest.kind.generosity and result.speed == 0 and result.care == 0

  Tip { step: for_step(guest.kind, step_mm) }
}

pub fn for_leaving(guest: Guest, step_mm: Int, since_call_ms: Int) -> Tip {
  // With the tip for getting in, this is never more than a perfect ride's.
  claim result.step > 0 and result.speed >= 0 and result.care >= 0
  claim result.step + result.speed + result.care <= most_from(guest.kind) - guest.kind.generosity

  Tip {
    step: for_step(guest.kind, step_mm),
    speed: for_speed(guest.kind, since_call_ms),
    care: for_care(guest),
  }
}

// Getting in pays only for the step. Each part is worth a guest's generosity, but care twice that.
fn perfect_boarding(kind: Kind) -> Tip { Tip { step: kind.generosity } }

fn perfect_leaving(kind: Kind) -> Tip {
  care = if kind is :tea_cart | :sleepwalker { 2 * kind.generosity } else { 0 }
  Tip { step: kind.generosity, speed: kind.generosity, care }
}

// All that a guest could give for a perfect ride.
pub fn most_from(kind: Kind) -> Int {
  // Two steps and the speed make three times their generosity, and care makes it five.
  claim result == kind.generosity * if kind is :tea_cart | :sleepwalker { 5 } else { 3 }

  perfect_boarding(kind).cents() + perfect_leaving(kind).cents()
}

// How far each part of a tip fell short of a perfect crossing's. `guest` is as they were just after
// crossing.
pub fn lost_from(guest: Guest, tip: Tip) -> Tip {
  if guest.place == :aboard { return perfect_boarding(guest.kind).minus(tip) }
  perfect_leaving(guest.kind).minus(tip)
}

// The guest's whole generosity at dead level, falling evenly to a fifth of it at their tolerance.
fn for_step(kind: Kind, step_mm: Int) -> Int {
  claim 0 < result <= kind.generosity
  claim if step_mm.abs() <= dead_level_mm { result == kind.generosity }

  span = kind.tolerance_mm - dead_level_mm
  miss = (step_mm.abs() - dead_level_mm).clamp(0, span)
  kind.generosity - kind.generosity * 4 * miss / (5 * span)
}

// The whole generosity for the first half of their patience, and then it runs down to nothing.
fn for_speed(kind: Kind, since_call_ms: Int) -> Int {
  claim 0 <= result <= kind.generosity

  half_ms = kind.patience * 500
  left_ms = (2 * half_ms - since_call_ms).clamp(0, half_ms)
  kind.generosity * left_ms / half_ms
}

fn for_care(guest: Guest) -> Int {
  match guest.kind {
    :tea_cart => 2 * guest.kind.generosity * guest.tea / guests.full_pot
    :sleepwalker if guest.sleep > 0 => 2 * guest.kind.generosity
    else => 0
  }
}

// A better stop never earns less, whether the car is high or low, and the guest getting in or out.
pub proof fn closer_pays_no_less(guest: Guest, near_mm: i32, far_mm: i32, since_call_ms: Size) {
  require Int(near_mm).abs() <= Int(far_mm).abs()
  claim for_boarding(guest, near_mm).cents() >= for_boarding(guest, far_mm).cents()
  claim for_leaving(guest, near_mm, since_call_ms).cents()
    >= for_leaving(guest, far_mm, since_call_ms).cents()
}

// Nor does a quicker ride, so it never pays to keep a guest waiting.
pub proof fn sooner_pays_no_less(guest: Guest, step_mm: i32, sooner_ms: Size, later_ms: Size) {
  require sooner_ms <= later_ms
  claim for_leaving(guest, step_mm, sooner_ms).cents()
    >= for_leaving(guest, step_mm, later_ms).cents()
}

// What a guest pays to get in, and what's lost, add up to what they'd pay at dead level.
pub proof fn boarding_adds_up(guest: Guest, step_mm: i32) {
  require guest.place == :aboard

  spec tip = for_boarding(guest, step_mm)
  spec loss = lost_from(guest, tip)
  claim tip.cents() + loss.cents() == for_boarding(guest, 0).cents()
  claim loss.step >= 0 and loss.speed == 0 and loss.care == 0
}

// The same goes for getting out, where a perfect ride also takes no time, and does no harm. Each
// loss is just what its own cause took away, and none is negative.
pub proof fn leaving_adds_up(guest: Guest, step_mm: i32, since_call_ms: Size) {
  require guest.place == :delivered

  spec unharmed = Guest { ..guest, tea: guests.full_pot, sleep: guests.clunks_to_wake }
  spec tip = for_leaving(guest, step_mm, since_call_ms)
  spec loss = lost_from(guest, tip)
  claim tip.cents() + loss.cents() == for_leaving(unharmed, 0, 0).cents()
  claim loss.step == for_leaving(guest, 0, since_call_ms).cents() - tip.cents()
  claim loss.speed == for_leaving(guest, step_mm, 0).cents() - tip.cents()
  claim loss.care == for_leaving(unharmed, step_mm, since_call_ms).cents() - tip.cents()
  claim loss.step >= 0 and loss.speed >= 0 and loss.care >= 0
}
