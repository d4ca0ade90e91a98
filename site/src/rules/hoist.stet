// The machine at the top of the shaft: a motor, a brake and a counterweight.
//
// It works in whole numbers, so that its claims are exact. Heights are in micrometers, speeds in
// micrometers a second, and accelerations in millimeters a second squared. An acceleration times
// some milliseconds is then a speed. Upward is positive.
import ./shaft

// The whole game moves in ticks of this length, whatever the screen's frame rate.
pub const tick_ms = 4

pub const rated_kg = 550

// The counterweight balances a car that holds this much.
pub const balanced_kg = 250

// This counts the car, the counterweight and the inertia of the gears.
const moving_kg = 4000
const gravity = 9810

const slowest_speed = 30_000
const full_speed = 2_400_000
const motor_strength = 1700

// The motor closes the gap to its cruising speed over about this long.
const motor_lag_ms = 200

pub const hottest = 100_000_000
const cold_grip = 2300
const hot_grip = 1400
const cooling_ms = 70_000

// The brake is at 20 °C when it's cold, and 180 °C at its hottest.
pub const heat_per_degree = hottest / 160

const lowest = -shaft.overrun_mm * 1000
const highest = (shaft.top_landing_mm + shaft.overrun_mm) * 1000

pub type Load = Int where 0 <= it <= rated_kg

// The power that reaches the motor, in percent. At 0 the brake is on.
pub type Drive = Int where -100 <= it <= 100
pub type Heat = Int where 0 <= it <= hottest

// `height` is where the car would be if its cable didn't stretch. The brake gains `stop_heat` each
// time that it brings the hoist to rest.
pub type Hoist {
  pub readonly height: Int,
  pub readonly speed: Int = 0,
  pub readonly heat: Heat,
  pub readonly stop_heat: Heat,
}
  claim lowest <= @height <= highest
  // No load and no handling of the lever can make the hoist run away, past 3 m/s.
  claim @speed.abs() <= 3_000_000

pub fn Hoist.new(floor: shaft.Floor, heat: Heat = 0, stop_heat: Heat = 0) -> Hoist {
  Hoist { height: shaft.landing_mm(floor) * 1000, heat, stop_heat }
}

// Moves on by one tick, and returns true if the car ran into a buffer.
pub fn Hoist.tick(edit self, drive: Drive, load: Load) -> Bool {
  // However hot the brake and however heavy the car, the brake slows it, and then holds it.
  claim if drive == 0 and old @speed != 0 { @speed.abs() < (old @speed).abs() }
  claim if drive == 0 and old @speed == 0 { @speed == 0 and @height == old @height }

  // Whatever the load, the motor starts the car the way that it's driven, unless a buffer is there.
  claim if drive > 0 and old @speed == 0 and old @height < highest { @height > old @height }
  claim if drive < 0 and old @speed == 0 and old @height > lowest { @height < old @height }

  // A stop by the brake adds its heat, up to the limit. Standing still and driving add none.
  spec cooled = old @heat - (old @heat * tick_ms).ceil_div(cooling_ms)
  claim if drive == 0 and old @speed != 0 and @speed == 0 and not result {
    @heat == min(cooled + @stop_heat, hottest)
  }

  claim if drive != 0 or old @speed == 0 { @heat == cooled }

  @heat -= (@heat * tick_ms).ceil_div(cooling_ms)
  if drive == 0 { @brake(load) } else { @run_motor(drive, load) }

  wanted = @height + @speed * tick_ms / 1000
  @height = wanted.clamp(lowest, highest)
  if @height == wanted { return false }
  @speed = 0
  true
}

// The same as `tick`, in a form that a claim can call.
pub fn Hoist.after_tick(self, drive: Drive, load: Load) -> Hoist {
  var later = copy self
  _ = later.tick(drive, load)
  later
}

fn Hoist.run_motor(edit self, drive: Drive, load: Load) {
  wanted = (cruising_speed(drive, load) - @speed) / motor_lag_ms
  @speed += wanted.clamp(pull(load) - motor_strength, pull(load) + motor_strength) * tick_ms
}

fn Hoist.brake(edit self, load: Load) {
  if @speed == 0 { return }
  loss = braking(@speed > 0, load, @heat) * tick_ms
  @speed = if @speed > 0 { max(@speed - loss, 0) } else { min(@speed + loss, 0) }

  // The shoes warm with the distance that they rub, and faster under a heavy car.
  gain = if @speed == 0 { @stop_heat } else { @speed.abs() * tick_ms * (1000 + load) / 80_000 }
  @heat = min(@heat + gain, hottest)
}

// How hard the counterweight pulls the car upward. It's negative if the car is the heavier.
fn pull(load: Load) -> Int { (balanced_kg - load) * gravity / moving_kg }

// The speed grows with the square of the power, which leaves most of the lever for fine work. The
// motor runs faster when the weights are on its side.
fn cruising_speed(drive: Drive, load: Load) -> Int {
  unloaded = slowest_speed + full_speed * drive * drive / 10_000
  help = unloaded * pull(load) / 3300
  if drive > 0 { unloaded + help } else { help - unloaded }
}

// How hard the brake slows the car, once the weights have had their say.
fn braking(is_rising: Bool, load: Load, heat: Heat) -> Int {
  grip = cold_grip - (cold_grip - hot_grip) * heat / hottest
  if is_rising { grip - pull(load) } else { grip + pull(load) }
}

// The hoist as it would come to rest if the brake went on now.
pub fn Hoist.at_rest(self, load: Load) -> Hoist {
  var trial = copy self
  while trial.speed != 0 { _ = trial.tick(0, load) }
  trial
}

// Whether a buffer keeps the hoist from going the way that it would be driven.
pub fn Hoist.is_at_buffer(self, drive: Drive) -> Bool {
  (drive > 0 and @height == highest) or (drive < 0 and @height == lowest)
}

pub fn Hoist.brake_celsius(self) -> Int { 20 + @heat / heat_per_degree }
