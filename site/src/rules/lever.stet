// The lever, and how a pull moves it. It has a spring, which returns it to the brake.
import ./hoist { Drive, tick_ms }

// A pointer this close to the middle, in percent, leaves the brake on.
const dead_zone = 8

// A key eases the lever out from here, by a percent every 10 ms, so a tap only nudges the car.
const first_notch = 10
const tenths_per_tick = tick_ms

// This is as far as a key takes the lever while the player asks to go slowly.
pub const crawl = 32

pub type Way = up | down

// What the player is doing to the lever: leaving it alone, holding it somewhere with a pointer, or
// easing it out with a key.
pub type Pull = off | at(Drive) | easing(way: Way, is_slow: Bool)

// The setting is kept in tenths of a percent, since a tick moves it by less than a whole one.
pub type Lever { tenths: Int where -1000 <= it <= 1000 = 0 }

pub fn Lever.new() -> Lever { Lever {} }

pub fn Lever.setting(self) -> Drive { @tenths / 10 }

pub fn Lever.tick(edit self, pull: Pull) {
  claim if pull == :off { @setting() == 0 }

  @tenths = match pull {
    :off => 0
    :at(setting) => if setting.abs() < dead_zone { 0 } else { setting * 10 }
    :easing(:up, is_slow) => eased(@tenths, is_slow)
    :easing(:down, is_slow) => -eased(-@tenths, is_slow)
  }
}

fn eased(tenths: Int, is_slow: Bool) -> Int {
  limit = if is_slow { crawl * 10 } else { 1000 }
  (tenths + tenths_per_tick).clamp(first_notch * 10, limit)
}
