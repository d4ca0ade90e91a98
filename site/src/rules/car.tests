// Holds the lever for a while, and returns what was felt.
fn run(edit car: Car, setting: Drive, ms: Int) -> List<Jolt> {
  var jolts = List<Jolt>()
  for _ in 0..ms / tick_ms {
    if car.tick(setting, false).jolt is some(jolt) { jolts.push(jolt) }
  }

  jolts
}

// The car's step at each tick, after 100 kg has walked out of it.
fn steps_after_unloading(floor: Floor) -> List<Int> {
  var car = Car(floor, 100), steps = List<Int>()
  car.set_load(0)
  for _ in 0..2000 {
    _ = car.tick(0, false)
    steps.push(car.step_mm())
  }

  steps
}

test "a load stretches the cable in proportion to its length" {
  // 34 m and 5.2 m of cable, times 400 kg, times 0.0000065.
  expect Car(1, 400).step_mm() == -88
  expect Car(10, 400).step_mm() == -14
}

test "under any load, the car settles where the cable's length says" (floor: Floor, load: Load) {
  var car = Car(floor, 64)
  car.set_load(load)
  _ = run(edit car, 0, 8000)
  cable_mm = 34_000 - 3200 * (floor - 1)
  expect F64(car.step_mm()).is_near(F64(cable_mm * load) * -0.0000065, 0.6)
}

test "the car rises when a load steps off, overshoots, and settles" {
  steps = steps_after_unloading(1)
  expect steps.first() == -22 and steps.last() == 0
  expect (steps.max() else 0) >= 10
}

test "a long cable bounces for longer than a short one" {
  last_moved_low = steps_after_unloading(1).find_last_where(step => step != 0) else 0
  last_moved_high = steps_after_unloading(10).find_last_where(step => step != 0) else 0
  expect last_moved_low > 3 * last_moved_high
}

test "the lever does nothing from when the gate is asked for until it has shut again" {
  var car = Car(3, 64)
  start = car.machine.height
  car.open_gate()
  _ = run(edit car, 100, 1000)
  expect car.is_gate_open()
  car.shut_gate()
  _ = run(edit car, 100, gate_travel_ms)
  expect car.is_gate_shut() and car.machine.height == start
  _ = run(edit car, 100, 100)
  expect car.machine.height > start
}

test "the gate won't open on the move or between floors" {
  var car = Car(3, 64)
  _ = run(edit car, 100, 200)
  expect car.open_gate() fails GateRefusal.moving
  _ = run(edit car, 100, 600)
  _ = run(edit car, 0, 3000)
  expect car.open_gate() fails GateRefusal.between_floors
}

test "the gate doesn't close on someone in the doorway" {
  var car = Car(3, 64)
  car.open_gate()
  _ = run(edit car, 0, 1000)
  car.shut_gate()
  for _ in 0..500 { _ = car.tick(100, true) }
  expect car.is_gate_open()
}

test "a stop from speed skids and clunks once, and a stop from a crawl only clunks" {
  var car = Car(1, 64)
  expect run(edit car, 100, 3000) == []
  jolts = run(edit car, 0, 3000)
  expect jolts.has(:skid) and jolts.count(jolt => jolt == :clunk) == 1
  _ = run(edit car, 30, 3000)
  expect run(edit car, 0, 3000) == [:clunk]
}

test "driving into a buffer is felt once, however long the lever is held" {
  var car = Car(2, 400)
  expect run(edit car, -100, 8000) == [:bump]
}

test "the car ends up where it said it would" (
  floor: Floor,
  load: Load,
  heat: Heat,
  setting: Drive,
  length: u8,
) {
  var car = Car(floor, load, heat: heat)
  _ = run(edit car, setting, Int(length) * 16)
  foretold = car.resting_mm()
  _ = run(edit car, 0, 15_000)

  // The last trace of a bounce can still tip the rounding.
  expect (car.height_mm() - foretold).abs() <= 1
}

test "the chalk mark allows for the cable that a loaded car pays out as it slides" {
  // These are the first four guests of Breakfast, on their way down.
  var car = Car(6, 322)
  _ = run(edit car, -100, 3000)
  foretold = car.resting_mm()
  _ = run(edit car, 0, 12_000)
  expect car.height_mm() == foretold
}

// The gate unlocks within 250 mm of a landing, and a whole load moves the car by 124 mm. So with a
// swing of this much to each side, it's still less than half a story from that landing.
const safe_swing_mm = 600.0

// The lever is thrown one way and then the other, up to eight times.
data Shake { setting: Drive, ticks: u8, times: Int where 1 <= it <= 8 }

test "no shaking or crash bounces the car far enough to carry an open gate to another floor" (
  floor: Floor,
  load: Load,
  shakes: List<Shake>,
  last_setting: Drive,
) {
  var car = Car(floor, load), throws = List<(Drive, Int)>()
  for shake in shakes {
    for _ in 0..shake.times {
      throws.extend([(shake.setting, Int(shake.ticks)), (-shake.setting, Int(shake.ticks))])
    }
  }

  for (setting, ticks) in throws + [(last_setting, 4000), (0, 1500)] {
    for _ in 0..ticks {
      _ = car.tick(setting, false)
      expect car.machine.speed != 0 or car.rope.swing(car.machine, load) <= safe_swing_mm
    }
  }
}

test "the worst bounce, a full car's from the bottom buffer, is about half a meter" {
  var car = Car(10, hoist.rated_kg)
  while car.tick(-100, false).jolt != :bump {}
  expect 450.0 < car.rope.swing(car.machine, car.load) < 550.0
}

// Presses an inch's button, waits a second, and returns how many micrometers the hoist has risen.
fn inch_by(edit car: Car, way: Way) -> Int {
  before = car.machine.height
  _ = car.start_inch(way, :off)
  _ = run(edit car, 0, 1000)
  expect car.inch is none and car.machine.speed == 0 and car.drive == 0
  car.machine.height - before
}

// Creeps to within a fifth of a millimeter of a height for the hoist, and stops there.
fn creep_to(edit car: Car, height_mm: Int) {
  sign = if height_mm * 1000 > car.machine.height { 1 } else { -1 }
  while (height_mm * 1000 - car.machine.at_rest(car.load).height) * sign > 0 {
    is_far = (height_mm * 1000 - car.machine.height).abs() > 100_000
    _ = car.tick(sign * if is_far { 30 } else { 1 }, false)
  }

  _ = run(edit car, 0, 200)
}

test "halfway between floors 5 and 6, an inch is 9 to 11 mm, empty or full, cold or hot" {
  var car = Car(5, each(64, 550))
  creep_to(edit car, 14_400)

  // The brake would have cooled on the way.
  heat = each(0, hoist.hottest)
  car.machine = hoist.with_heat(car.machine, heat)
  expect car.machine.brake_celsius() == if heat == 0 { 20 } else { 180 }
  (way, sign) = each((Way.up, 1), (Way.down, -1))
  expect 9000 <= inch_by(edit car, way) * sign <= 11_000
}

test "an inch is 9 to 11 mm, and just the same wherever the landing is" (
  floor: Floor,
  load: Load,
  heat: Heat,
  way: Way,
  step_mm: i8,
) {
  var level = Car(5, load, heat: heat), other = Car(floor, load)
  creep_to(edit other, shaft.landing_mm(floor) + step_mm)
  other.machine = hoist.with_heat(other.machine, heat)
  risen = inch_by(edit level, way)
  expect 9000 <= risen * (if way == :up { 1 } else { -1 }) <= 11_000
  expect inch_by(edit other, way) == risen
}

test "an inch ends in one clunk, and never skids" (load: Load, heat: Heat, way: Way) {
  var car = Car(5, load, heat: heat)
  _ = car.start_inch(way, :off)
  expect run(edit car, 0, 3000) == [:clunk]
}

type Hindrance = driving | braking | pointer_at_brake | arrow_down | unfinished_inch

test "a press is forgotten if the hoist is moving, the lever is held or an inch is unfinished" {
  var car = Car(5, 64), pull = Pull.off
  match each(Hindrance.all) {
    :driving => _ = run(edit car, 100, 500)
    :braking => _ = [run(edit car, 100, 500), run(edit car, 0, 100)]
    :pointer_at_brake => pull = :at(0)
    :arrow_down => pull = :easing(:up, false)
    :unfinished_inch => _ = car.start_inch(:up, :off)
  }

  before = car
  _ = car.start_inch(:down, pull)
  expect car == before
}

test "moving the lever cancels what's left of an inch" {
  var car = Car(5, 64)
  start = car.machine.height
  _ = car.start_inch(:up, :off)
  _ = run(edit car, 0, 100)
  _ = run(edit car, each(10, -10), tick_ms)
  _ = run(edit car, 0, 3000)
  expect 0 < car.machine.height - start < 2000 and car.inch is none
}

test "a buffer cuts an inch short, and the motor stays off for another that way" {
  (floor, buffer_mm, toward, away, sign) =
    each((1, -600, Way.down, Way.up, -1), (10, 29_400, Way.up, Way.down, 1))
  var car = Car(floor, 64)
  creep_to(edit car, buffer_mm - 4 * sign)
  expect 3800 <= inch_by(edit car, toward) * sign <= 4000
  expect car.machine.height == buffer_mm * 1000

  _ = car.start_inch(toward, :off)
  for _ in 0..250 {
    expect car.tick(0, false).jolt is none
      and car.drive == 0
      and car.machine.height == buffer_mm * 1000
  }

  expect 9000 <= inch_by(edit car, away) * -sign <= 11_000
}
