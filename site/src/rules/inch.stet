// One press of "Inch up" or "Inch down". It goes by how far the hoist has moved, and knows nothing
// of the landings or the cable. Lengths are in micrometers, as the hoist's are.
import ./hoist { Drive, Hoist, Load }
import ./lever { Way }

// The motor runs this far at its slowest. The brake then lets the hoist slide on by up to a
// millimeter, with the load and the heat, which makes 10 mm give or take 1.
const powered_length = 9700

// The hoist's height at each buffer, which is 600 mm below the lobby or above the tenth floor's
// 28.8 m. The claims use these in place of the hoist's own, so that one slip can't change both.
pub const bottom_buffer = -600_000
pub const top_buffer = 29_400_000

// `start` is the hoist's height at the press.
pub data Inch { way: Way, start: Int }

// How far the hoist has gone since the press, the way that was asked.
pub spec fn Inch.moved(self, machine: Hoist) -> Int {
  if @way == :up { machine.height - @start } else { @start - machine.height }
}

// The hoist goes the right way, at under 38 mm/s, and can still stop within 11 mm. The hottest
// brake slows the heaviest car by 665 mm/s², so the slide is at most the speed squared over twice
// that.
pub spec fn Inch.is_on_course(self, machine: Hoist) -> Bool {
  speed = if @way == :up { machine.speed } else { -machine.speed }
  0 <= speed <= 38_000
    and @moved(machine) >= 0
    and speed * speed <= 2 * 665_000 * (11_000 - @moved(machine))
}

// The power that the inch wants now.
pub fn Inch.drive(self, machine: Hoist) -> Drive {
  sign = if @way == :up { 1 } else { -1 }
  is_far_enough = (machine.height - @start) * sign >= powered_length
  if is_far_enough or machine.is_at_buffer(sign) { 0 } else { sign }
}

pub fn Inch.is_over(self, machine: Hoist) -> Bool { @drive(machine) == 0 and machine.speed == 0 }

// Whatever the load and the heat, a tick leaves an inch on course.
pub proof fn stays_on_course(inch: Inch, machine: Hoist, load: Load) {
  require inch.is_on_course(machine)

  spec later = machine.after_tick(inch.drive(machine), load)
  claim inch.is_on_course(later)

  (before, after) = (machine.speed.abs(), later.speed.abs())
  gone = inch.moved(later) - inch.moved(machine)
  if inch.drive(machine) == 0 and after > 0 {
    // A tick of the brake takes off at least 2.66 mm/s, which makes up for the distance that it
    // slides.
    prove after <= before - 2660 and gone * 250 <= after
    prove after * after + 5320 * after <= before * before
  }
}

// An inch takes no notice of where the landing is. Two that have gone as far as each other,
// anywhere between the buffers, get the same power.
pub proof fn ignores_landings(one: Inch, here: Hoist, other: Inch, there: Hoist) {
  require one.way == other.way and one.moved(here) == other.moved(there)
  require bottom_buffer < here.height < top_buffer and bottom_buffer < there.height < top_buffer
  claim one.drive(here) == other.drive(there)
}
