const empty = 64

fn run(edit machine: Hoist, drive: Drive, load: Load, ms: Int) {
  for _ in 0..ms / tick_ms { _ = machine.tick(drive, load) }
}

// How many millimeters the car slides when the brake goes on at full speed.
fn slide_mm(drive: Drive, load: Load, heat: Heat = 0) -> Int {
  var machine = Hoist(if drive > 0 { 1 } else { 10 }, heat: heat)
  run(edit machine, drive, load, 4000)
  before = machine.height
  run(edit machine, 0, load, 6000)
  (machine.height - before).abs() / 1000
}

test "a balanced car slides the same way up and down, as far as v² / 2a says" {
  // 2.43 m/s and 2.3 m/s² give 1,284 mm, and the shoes fade a little on the way.
  expect 1284 <= slide_mm(100, balanced_kg) <= 1340
  expect slide_mm(100, balanced_kg) == slide_mm(-100, balanced_kg)
}

test "a full car overruns going down, and stops short going up" {
  expect slide_mm(-100, rated_kg) > 2 * slide_mm(-100, balanced_kg)
  expect slide_mm(100, rated_kg) < slide_mm(100, balanced_kg) / 2
}

test "an empty car rushes upward" {
  var light = Hoist(1), heavy = Hoist(1)
  run(edit light, 100, empty, 4000)
  run(edit heavy, 100, rated_kg, 4000)
  expect light.speed > 2_700_000 and heavy.speed < 2_000_000
  expect slide_mm(100, empty) > 2 * slide_mm(-100, empty)
}

test "a hard stop warms the brake, a warm brake slides further, and rest cools it" {
  var machine = Hoist(1)
  run(edit machine, 100, balanced_kg, 4000)
  expect machine.brake_celsius() == 20
  run(edit machine, 0, balanced_kg, 1500)
  expect 45 <= machine.brake_celsius() <= 55
  run(edit machine, 0, balanced_kg, 300_000)
  expect machine.brake_celsius() == 20
  expect slide_mm(100, balanced_kg, heat: hottest) > slide_mm(100, balanced_kg) * 3 / 2
}

test "the car goes the way that it's driven, at any power and load" (drive: Drive, load: Load) {
  var machine = Hoist(5)
  start = machine.height
  run(edit machine, drive, load, 200)
  expect (machine.height > start) == (drive > 0) and (machine.height < start) == (drive < 0)
}

test "the resting height is where the brake really stops the car" (drive: Drive, load: Load) {
  var machine = Hoist(5)
  run(edit machine, drive, load, 2000)
  foretold = machine.at_rest(load).height
  run(edit machine, 0, load, 6000)
  expect machine.speed == 0 and machine.height == foretold
}

test "the buffers stop the car 600 mm past each end" {
  var machine = Hoist(1)
  run(edit machine, -100, empty, 3000)
  expect machine.height == -600_000 and machine.tick(-100, empty)
  run(edit machine, 100, empty, 20_000)
  expect machine.height == 29_400_000 and machine.speed == 0
}

const twelve_degrees = 12 * heat_per_degree

test "fidgeting with a brake that warms at each stop takes it to 180 °C, and no further" {
  var machine = Hoist(5, stop_heat: twelve_degrees), readings = List<Int>()
  for _ in 0..30 {
    run(edit machine, 10, empty, 40)
    while machine.speed != 0 { _ = machine.tick(0, empty) }
    readings.push(machine.brake_celsius())
  }

  // The first 12 °C have cooled a little by the second stop, and the dial rounds down.
  expect readings[..2] == [32, 43] and readings.max() == 180 and readings.last() == 180
}

test "a stop by a buffer, or a turn under power, isn't the brake's" {
  var machine = Hoist(1, stop_heat: twelve_degrees)
  run(edit machine, 30, empty, 1000)
  run(edit machine, -30, empty, 9000)
  run(edit machine, 0, empty, 100)
  expect machine.height == -600_000 and machine.heat == 0

  // Here the brake is on, but too late.
  var late = Hoist(1, stop_heat: twelve_degrees), plain = Hoist(1)
  for (drive, ms) in [(-100, 600), (0, 1000)] {
    run(edit late, drive, rated_kg, ms)
    run(edit plain, drive, rated_kg, ms)
  }

  expect late.height == -600_000 and late.heat == plain.heat and late.heat > 0
}

// For a test that needs a brake at some temperature between floors.
pub fn with_heat(machine: Hoist, heat: Heat) -> Hoist { Hoist { ..machine, heat } }
