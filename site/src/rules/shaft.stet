// The building's measurements. Heights are in millimeters above the lobby's floor.

pub const top_floor = 10
pub const story_mm = 3200

// The lobby is floor 1.
pub type Floor = Int where 1 <= it <= top_floor

pub const top_landing_mm = (top_floor - 1) * story_mm

// The car can run this far past the lobby or the top floor before it meets a buffer.
pub const overrun_mm = 600

// The cable hangs from a wheel at this height.
pub const wheel_mm = top_landing_mm + 5200

pub fn landing_mm(floor: Floor) -> Int { (floor - 1) * story_mm }

pub fn nearest_floor(height_mm: Int) -> Floor {
  claim every other in 1..=top_floor {
    (height_mm - (result - 1) * story_mm).abs() <= (height_mm - (other - 1) * story_mm).abs()
  }

  (height_mm.clamp(0, top_landing_mm) + story_mm / 2) / story_mm + 1
}

// What's painted on the floor's plate.
pub fn sign(floor: Floor) -> Text {
  if floor == 1 { "L" } else { "{floor}" }
}

pub fn floor_name(floor: Floor) -> Text {
  if floor == 1 { "the lobby" } else { "floor {floor}" }
}

expect nearest_floor(-600) == 1 and nearest_floor(1599) == 1 and nearest_floor(1600) == 2
expect nearest_floor(29_400) == 10
