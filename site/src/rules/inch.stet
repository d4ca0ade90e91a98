// One press of "Inch up" or "Inch down". It goes by how far the hoist has moved, and knows nothing
// of the landings or the cable. Lengths are in micrometers, as the hoist's are.
import ./hoist { Drive, Hoist }
import ./lever { Way }

// The motor runs this far at its slowest. The brake then lets the hoist slide on by up to a
// millimeter, with the load and the heat, which makes 10 mm give or take 1.
const powered_length = 9700

// `start` is the hoist's height at the press. The motor can't run with the gate open, so an inch
// keeps it shut, and `opens_gate` says whether the player wants it open afterward.
pub data Inch { way: Way, start: Int, opens_gate: Bool }

// The power that the inch wants now.
pub fn Inch.drive(self, machine: Hoist) -> Drive {
  sign = if @way == :up { 1 } else { -1 }
  is_far_enough = (machine.height - @start) * sign >= powered_length
  if is_far_enough or machine.is_at_buffer(sign) { 0 } else { sign }
}

pub fn Inch.is_over(self, machine: Hoist) -> Bool { @drive(machine) == 0 and machine.speed == 0 }
