// The cable is a spring with the car on its end. The more of it that's paid out, the softer it is,
// so a car near the lobby hangs lower and bounces for longer than one near the roof.
//
// Lengths are in millimeters, and speeds in millimeters a second.
import ./hoist { Hoist, Load, tick_ms }
import ./shaft

const car_kg = 700.0
const gravity = 9810.0
const tick_seconds = F64(tick_ms) / 1000.0

// Each kilogram lengthens the cable by this share of itself.
const stretch_per_kg = 0.0000065
const damping_ratio = 0.17

// These describe the cable's lower end, which is the car.
pub type Cable { height: F64, speed: F64 = 0.0 }

pub fn Cable.new(machine: Hoist, load: Load) -> Cable {
  Cable { height: hanging_height(machine, load) }
}

pub fn Cable.tick(edit self, machine: Hoist, load: Load) {
  frequency = bounce_frequency(machine, load)
  spring = frequency * frequency * (hanging_height(machine, load) - @height)
  friction = 2.0 * damping_ratio * frequency * (F64(machine.speed) / 1000.0 - @speed)
  @speed += (spring + friction) * tick_seconds
  @height += @speed * tick_seconds
}

// The height of the car's floor, to the nearest millimeter.
pub fn Cable.car_mm(self) -> Int {
  @height.round().to_int_clamped(-shaft.story_mm, shaft.wheel_mm)
}

// How far the car is bouncing to each side of where it will settle, with the hoist at rest.
pub fn Cable.swing(self, machine: Hoist, load: Load) -> F64 {
  (@height - hanging_height(machine, load)).hypot(@speed / bounce_frequency(machine, load))
}

// This is in radians a second.
fn bounce_frequency(machine: Hoist, load: Load) -> F64 {
  (gravity / (give(machine) * (car_kg + F64(load)))).sqrt()
}

// Where the car hangs once it has stopped bouncing. Its own weight was taken up when it was rigged.
pub fn hanging_height(machine: Hoist, load: Load) -> F64 {
  F64(machine.height) / 1000.0 - give(machine) * F64(load)
}

// How many millimeters the car sinks for each kilogram.
fn give(machine: Hoist) -> F64 {
  (F64(shaft.wheel_mm) - F64(machine.height) / 1000.0) * stretch_per_kg
}
