// The hotel's guests: what they weigh, what step they'll take, and what a rough ride does to them.
import ./car { Jolt }
import ./shaft { Floor }

// `generosity` is in cents, and `patience` is the seconds from a call until the tip for speed
// has run out.
pub table Kind | tolerance_mm: Int | luggage: Str | luggage_kg: Int | generosity: Int
    | patience: Int {
  stroller    | 30 | "hat"        | 1   | 10 | 90
  child       | 60 | "lollipop"   | 0   | 5  | 90
  hurried     | 45 | "briefcase"  | 6   | 20 | 45
  dowager     | 14 | "poodle"     | 7   | 25 | 120
  porter      | 35 | "trunks"     | 120 | 10 | 120
  tea_cart    | 18 | "tea cart"   | 45  | 15 | 120
  wheelchair  | 8  | "wheelchair" | 32  | 30 | 120
  sleepwalker | 40 | "teddy bear" | 1   | 15 | 180
  piano       | 20 | "piano"      | 240 | 35 | 180
}

pub const full_pot = 1000
const spill_per_skid = 4
const spill_per_bump = 500

// A sleepwalker wakes at this many clunks of the brake.
pub const clunks_to_wake = 3

pub type BodyKg = Int where 20 <= it <= 130
pub type Tea = Int where 0 <= it <= full_pot
pub type Sleep = Int where 0 <= it <= clunks_to_wake
pub type Place = expected | waiting | aboard | delivered | took_stairs

// `tea` matters only to a tea cart, and `sleep` only to a sleepwalker.
pub data Guest {
  key name: Text,
  kind: Kind,
  body_kg: BodyKg,
  from: Floor,
  to: Floor,
  calls_at_ms: Size,
  place: Place = :expected,
  tea: Tea = full_pot,
  sleep: Sleep = clunks_to_wake,
}

pub fn Guest.weight_kg(self) -> Int {
  claim result == @body_kg + @kind.luggage_kg and result > 0

  @body_kg + @kind.luggage_kg
}

// A guest's whole decision. It takes nothing but the step and the tolerance that's on their badge.
pub fn Guest.accepts(self, step_mm: Int) -> Bool {
  claim result == (step_mm.abs() <= @kind.tolerance_mm)

  -@kind.tolerance_mm <= step_mm <= @kind.tolerance_mm
}

// The time on the shift's clock at which their tip for speed has run out.
pub fn Guest.patience_ends_ms(self) -> Int { @calls_at_ms + @kind.patience * 1000 }

// The floor at which this guest wants to cross the sill next.
pub fn Guest.next_stop(self) -> Floor? {
  match @place {
    :waiting => @from
    :aboard => @to
    :expected | :delivered | :took_stairs => none
  }
}

pub fn Guest.feel(edit self, jolt: Jolt) {
  claim identical(self, Guest { ..old self, tea: @tea, sleep: @sleep })
  claim @tea <= old @tea and @sleep <= old @sleep

  if @place != :aboard { return }
  match (@kind, jolt) {
    (:tea_cart, :skid) => @tea = max(@tea - spill_per_skid, 0)
    (:tea_cart, :bump) => @tea = max(@tea - spill_per_bump, 0)
    (:sleepwalker, :clunk) => @sleep = max(@sleep - 1, 0)
    (:sleepwalker, :bump) => @sleep = 0
    else => return
  }
}

pub fn Guest.tea_percent(self) -> Int { @tea * 100 / full_pot }
