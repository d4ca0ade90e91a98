// The car, with its gate and the interlock that cuts the motor.
import ./cable { Cable }
import ./hoist { Drive, Heat, Hoist, Load, tick_ms }
import ./inch { Inch, bottom_buffer, top_buffer }
import ./lever { Pull, Way }
import ./shaft { Floor }

// The gate takes this long to fold open.
pub const gate_travel_ms = 360

// The gate unlocks only this close to a landing.
pub const gate_zone_mm = 250

pub type GateTravel = Int where 0 <= it <= gate_travel_ms
pub type GateRefusal = moving | between_floors

// What those aboard felt during a tick. A skid is the brake dragging at speed, a clunk is the
// brake coming to rest, and a bump is a buffer.
pub type Jolt = skid | clunk | bump

// What came of a tick. The gate reopens when an inch ends and the player still wants it open.
pub data Outcome { jolt: Jolt?, has_gate_reopened: Bool }

// Braking from below this speed is too gentle to count as a skid.
const skid_speed = 800_000

// `inch` is the one that's unfinished, if any is. The motor can't run with the gate open, so the
// gate is unlocked only while the player wants it open and there's no inch.
pub type Car {
  pub readonly machine: Hoist,
  pub readonly rope: Cable,
  pub readonly load: Load,
  pub readonly drive: Drive = 0,
  pub readonly gate: GateTravel = 0,
  pub readonly wants_gate_open: Bool = false,
  pub readonly inch: Inch? = none,
}
  // The motor never drives the car while the gate is open, even by a crack.
  claim @gate == 0 or @drive == 0
  // Nor does the gate open on a car that's still sliding.
  claim if @gate > 0 or (@wants_gate_open and @inch is none) { @machine.speed == 0 }
  // With the gate open the hoist stays where it is, whatever is done to the lever.
  claim every method {
    if old @gate > 0 or @gate > 0 { @machine.height == old @machine.height }
  }
  // Only time moves the hoist, the cable or the gate. Nothing levels the car for the player.
  claim every method except [tick] { stands_still(old self, self) }
  // The gate unlocks only when the hoist has stopped near a landing, and opens only once unlocked.
  claim every method {
    if is_unlocked(self) and not is_unlocked(old self) { may_unlock(self) }
  }
  claim every method { @gate <= old @gate or is_unlocked(self) }
  // An unfinished inch never goes the wrong way or too far.
  claim if @inch is some(inch) { inch.is_on_course(@machine) }
  claim every method except [tick, start_inch, end_inch] { keeps_inch(old self, self) }

pub spec fn stands_still(before: Car, after: Car) -> Bool {
  identical(after, Car {
    ..before,
    load: after.load,
    wants_gate_open: after.wants_gate_open,
    inch: after.inch,
  })
}

pub spec fn keeps_inch(before: Car, after: Car) -> Bool { after.inch == before.inch }

pub spec fn is_unlocked(car: Car) -> Bool { car.wants_gate_open and car.inch is none }

pub spec fn may_unlock(car: Car) -> Bool { car.machine.speed == 0 and car.step_mm().abs() <= 250 }

// The power that should reach the motor. With the gate shut it's the lever's setting, unless
// the lever is left alone during an inch.
pub spec fn power_for(car: Car, setting: Drive) -> Drive {
  if car.gate > 0 or is_unlocked(car) { return 0 }
  if setting == 0 and car.inch is some(inch) { inch.drive(car.machine) } else { setting }
}

// A press starts an inch from where the hoist is, or else leaves no trace.
pub spec fn takes_press(before: Car, after: Car, way: Way, pull: Pull) -> Bool {
  if before.machine.speed == 0 and pull == :off and before.inch is none {
    after.inch == Inch { way, start: before.machine.height }
      and after.wants_gate_open == before.wants_gate_open
  } else {
    identical(after, before)
  }
}

// What a tick does about an inch. It's also the only way for a tick to change what the player wants
// of the gate.
pub spec fn carries_out_inch(before: Car, after: Car, setting: Drive) -> Bool {
  // Nothing but a press starts an inch.
  is_wish_kept = after.wants_gate_open == before.wants_gate_open
  inch = before.inch else return after.inch is none and is_wish_kept

  // The lever cancels it, and the opening of the gate with it.
  if setting != 0 { return after.inch is none and not after.wants_gate_open }

  (was_moved, moved) = (inch.moved(before.machine), inch.moved(after.machine))

  // It can't go on forever: once the gate has shut, each tick takes it further or slows it.
  if after.inch is not none {
    is_slower = after.machine.speed.abs() < before.machine.speed.abs()
    return after.inch == inch
      and is_wish_kept
      and moved >= was_moved
      and (before.gate > 0 or moved > was_moved or is_slower)
  }

  // It ends at rest, by the brake after 10 mm give or take 1, or else at the buffer that was ahead.
  buffer = if inch.way == :up { top_buffer } else { bottom_buffer }
  after.machine.speed == 0
    and 0 <= moved <= 11_000
    and ((moved >= 9000 and after.drive == 0) or after.machine.height == buffer)
    and after.wants_gate_open == (before.wants_gate_open and may_unlock(after))
}

pub fn Car.new(floor: Floor, load: Load, heat: Heat = 0, stop_heat: Heat = 0) -> Car {
  machine = Hoist(floor, heat: heat, stop_heat: stop_heat)
  Car { machine, rope: Cable(machine, load), load }
}

pub fn Car.height_mm(self) -> Int { @rope.car_mm() }

pub fn Car.floor(self) -> Floor { shaft.nearest_floor(@height_mm()) }

// How far the car's floor is above the nearest landing. It's negative if the car is low.
pub fn Car.step_mm(self) -> Int {
  claim result == @height_mm() - (@floor() - 1) * shaft.story_mm
  claim every other in 1..=shaft.top_floor {
    result.abs() <= (@height_mm() - (other - 1) * shaft.story_mm).abs()
  }

  @height_mm() - shaft.landing_mm(@floor())
}

pub fn Car.is_gate_open(self) -> Bool { @gate == gate_travel_ms }

// An unlocked gate is open or opening, and a locked one is shut or shutting.
pub fn Car.is_gate_unlocked(self) -> Bool {
  claim result == is_unlocked(self)

  @wants_gate_open and @inch is none
}

pub fn Car.is_gate_shut(self) -> Bool { @gate == 0 and not @is_gate_unlocked() }

pub fn Car.is_skidding(self) -> Bool { @drive == 0 and @machine.speed.abs() > skid_speed }

pub fn Car.is_bouncing(self) -> Bool { @rope.swing(@machine, @load) > 5.0 }

// Where the car would hang if the lever were let go now.
pub fn Car.resting_mm(self) -> Int {
  cable.hanging_height(@machine.at_rest(@load), @load).round().to_int_clamped()
}

pub fn Car.set_load(edit self, load: Load) { @load = load }

// Says why the gate can't be opened now, if it can't.
pub fn Car.gate_refusal(self) -> GateRefusal? {
  if @machine.speed != 0 { return GateRefusal.moving }
  if @step_mm().abs() > gate_zone_mm { return GateRefusal.between_floors }
  none
}

pub fn Car.open_gate(edit self) {
  claim succeeds == may_unlock(old self)
  claim @wants_gate_open == (succeeds or old @wants_gate_open)

  if @gate_refusal() is some(refusal) { fail refusal }
  @wants_gate_open = true
}

pub fn Car.shut_gate(edit self) { @wants_gate_open = false }

// Returns true if the inch starts. A press that can't be carried out now is forgotten.
pub fn Car.start_inch(edit self, way: Way, pull: Pull) -> Bool {
  claim takes_press(old self, self, way, pull)

  if @machine.speed != 0 or pull != :off or @inch is not none { return false }
  @inch = Inch { way, start: @machine.height }
  true
}

// Moves on by one tick.
pub fn Car.tick(edit self, setting: Drive, is_doorway_busy: Bool) -> Outcome {
  // The hoist really gets that power, and the whole load.
  claim @drive == power_for(old self, setting)
  claim @machine == (old @machine).after_tick(@drive, @load) and @load == old @load

  // An inch is never felt as a skid or a bump, so it spills no tea, and its stop is a clunk.
  claim carries_out_inch(old self, self, setting)
  claim if old @inch is not none and setting == 0 {
    result.jolt
      == if old @machine.speed != 0 and @machine.speed == 0 { some(Jolt.clunk) } else { none }
  }

  // The gate never sticks.
  claim if is_unlocked(old self) { @gate > old @gate or @gate == gate_travel_ms }
  claim if not is_unlocked(old self) and not is_doorway_busy { @gate < old @gate or @gate == 0 }

  if setting != 0 and @inch is not none { @end_inch(:canceled) }
  @drive = @power(setting)
  @gate = @gate_after_tick(is_doorway_busy)
  if @inch is some(under_way) {
    proof inch.stays_on_course(under_way, @machine, @load)
  }

  speed_before = @machine.speed.abs()
  has_hit_buffer = @machine.tick(@drive, @load)
  @rope.tick(@machine, @load)

  is_inch_over = @inch is some(inch) and inch.is_over(@machine)
  if is_inch_over { @end_inch(:finished) }
  Outcome {
    jolt: @jolt(speed_before, has_hit_buffer),
    has_gate_reopened: is_inch_over and @wants_gate_open,
  }
}

// This is the interlock.
fn Car.power(self, setting: Drive) -> Drive {
  if not @is_gate_shut() { return 0 }
  if @inch is some(inch) { inch.drive(@machine) } else { setting }
}

// The gate waits for anyone who is in the doorway.
fn Car.gate_after_tick(self, is_doorway_busy: Bool) -> GateTravel {
  if @is_gate_unlocked() { return min(@gate + tick_ms, gate_travel_ms) }
  if is_doorway_busy { @gate } else { max(@gate - tick_ms, 0) }
}

type Ending = finished | canceled

// The gate stays shut after an inch that was canceled, or that left the car too far from a landing.
fn Car.end_inch(edit self, ending: Ending) {
  if ending == :canceled or @gate_refusal() is not none { @wants_gate_open = false }
  @inch = none
}

// What those aboard felt, once the hoist has moved.
fn Car.jolt(self, speed_before: Int, has_hit_buffer: Bool) -> Jolt? {
  if has_hit_buffer and speed_before > skid_speed { return Jolt.bump }
  if speed_before > 0 and @machine.speed == 0 and (@drive == 0 or has_hit_buffer) {
    return Jolt.clunk
  }

  if @is_skidding() { Jolt.skid } else { none }
}
