// The helpers here serve the tests of each part in shift/, and the public ones other modules' too.
import ./guests { Kind, guest }

pub fn fixed_shift(list: [Guest]) -> Shift { Shift.staged(:duty(:breakfast), list) }

fn full_house(list: [Guest]) -> Shift { Shift.staged(:full_house(7), list) }

fn Shift.run(edit self, setting: Drive, ms: Int) {
  for _ in 0..ms / tick_ms { _ = @tick(setting) }
}

// Shuts the gate, and stops the car within a few millimeters of a step at a floor.
pub fn park(edit shift: Shift, floor: Floor, step_mm: Int = 0) {
  if shift.car.is_gate_unlocked() { _ = shift.toggle_gate() }
  while not shift.car.is_gate_shut() { _ = shift.tick(0) }

  target = shaft.landing_mm(floor) + step_mm
  way = if target > shift.car.height_mm() { 1 } else { -1 }
  loop {
    gap = (target - shift.car.height_mm()) * way
    if gap < 100 and (target - shift.car.resting_mm()) * way <= 0 { break }
    _ = shift.tick(
      way * if gap > 4500 { 100 } else if gap > 600 { 55 } else if gap > 120 { 30 } else { 15 }
    )
  }

  shift.run(0, 1500)
}

// Opens the gate, and waits until nobody else will cross.
pub fn serve(edit shift: Shift) {
  _ = shift.toggle_gate()
  shift.run(0, 600)
  while shift.doorway_ms > 0 { _ = shift.tick(0) }
}

fn Shift.places(self) -> List<Place> { @guests.map(guest => guest.place) }

// The tick at which each guest crosses, while the gate stands open for five seconds.
fn crossing_ticks(edit shift: Shift) -> List<(Text, Int)> {
  var crossed = List<(Text, Int)>()
  _ = shift.toggle_gate()
  for tick in 1..=1250 {
    before = shift.places()
    _ = shift.tick(0)
    for i, guest in shift.guests {
      if guest.place != before[i] { crossed.push((guest.name, tick)) }
    }
  }

  crossed
}

// Leaves the lever alone until the shift's clock reaches a time.
pub fn wait_until(edit shift: Shift, clock_ms: Int) {
  while shift.clock_ms < clock_ms { _ = shift.tick(0) }
}

fn dash() -> Guest { guest("Mr. Dash", :hurried, 84, 6, 7, calls_at: 10s) }

test "the load counts the operator, each guest and their luggage" {
  var shift = fixed_shift([guest("Otto", :porter, 70, 9, 10), guest("Pia", :child, 25, 9, 8)])
  expect shift.car.load == 64
  park(edit shift, 9)
  serve(edit shift)
  expect shift.car.load == 64 + 70 + 120 + 25
  park(edit shift, 10)
  serve(edit shift)
  expect shift.car.load == 64 + 25 and shift.places() == [:delivered, :aboard]
}

test "a tap of the lever warms a cold brake by 12 °C in Full house, and by nothing elsewhere" {
  (job, celsius) = each((Job.full_house(7), 32), (Job.duty(:breakfast), 20))
  var shift = Shift.staged(job, [dash()])
  shift.run(0, 1000)
  shift.run(15, 100)
  expect shift.car.machine.brake_celsius() == 20
  while shift.car.machine.speed != 0 { _ = shift.tick(0) }
  expect shift.car.machine.brake_celsius() == celsius

  // In 70 seconds, the 12 °C fall to 12 / e.
  shift.run(0, 70_000)
  expect shift.car.machine.brake_celsius() == if job is :full_house(_) { 24 } else { 20 }
}
