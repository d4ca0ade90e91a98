import ./guests { rider }
import ./hoist { Drive }

data Rig { car: Car, book: Logbook = Logbook() }

fn Rig.run(edit self, setting: Drive, ms: Int) {
  for _ in 0..ms / tick_ms {
    _ = @car.tick(setting, false)
    @book.watch(@car)
  }
}

fn Rig.drive_to(edit self, floor: Floor) {
  target = shaft.landing_mm(floor)
  way = if target > @car.height_mm() { 1 } else { -1 }
  while (target - @car.resting_mm()) * way > 0 { @run(60 * way, tick_ms) }
  @run(0, 8000)
}

fn Rig.open_and_shut(edit self) {
  @car.open_gate()
  @run(0, 1000)
  @car.shut_gate()
  @run(0, 1000)
}

test "an approach is the last three meters to a floor where the gate opened" {
  var rig = Rig { car: Car(1, 64) }
  rig.drive_to(2)
  expect rig.book.approaches.is_empty()
  rig.drive_to(4)
  rig.open_and_shut()

  [approach] = rig.book.approaches else panic("there should be one approach")
  expect (approach.floor, approach.load_kg, approach.tries) == (4, 64, 1)
  expect 6600 <= approach.path[0].height_mm <= 6650
  expect approach.path.last() == Sample { height_mm: 9600 + approach.step_mm, is_gate_open: true }
}

test "a car that has been at the floor before is still drawn for only its last three meters" {
  var rig = Rig { car: Car(each(1, 3), 64) }
  rig.drive_to(5)
  rig.drive_to(3)
  rig.open_and_shut()

  // It has passed floor 3 or started there, and now comes down to it from 6.4 m above.
  heights = rig.book.approaches[0].path.map(sample => sample.height_mm - 6400)
  expect 2950 <= heights[0] <= 3000 and heights.max() == heights[0]
}

test "leveling again is another try, but leaving and coming back is another approach" {
  var rig = Rig { car: Car(3, 64) }
  rig.open_and_shut()
  rig.run(20, 300)
  rig.run(0, 3000)
  rig.open_and_shut()
  expect rig.book.approaches.map(approach => approach.tries) == [2]

  rig.drive_to(4)
  rig.drive_to(3)
  rig.open_and_shut()
  expect rig.book.approaches.map(approach => approach.tries) == [2, 1]
}

test "leaving and coming back is another approach, however long the leveling then takes" {
  var rig = Rig { car: Car(3, 64) }
  rig.open_and_shut()
  rig.drive_to(4)
  rig.drive_to(3)
  for _ in 0..20 {
    rig.run(15, 1000)
    rig.run(-15, 1000)
  }

  rig.drive_to(3)
  rig.open_and_shut()
  expect rig.book.approaches.map(approach => (approach.floor, approach.tries)) == [(3, 1), (3, 1)]
}

test "a long wait adds nothing to the path, and a long wander only its last half minute" {
  var rig = Rig { car: Car(3, 64) }
  rig.car.open_gate()
  rig.run(0, 60_000)
  expect rig.book.approaches[0].path.size == rest_samples

  rig.car.shut_gate()
  for _ in 0..30 {
    rig.run(40, 1000)
    rig.run(-40, 1000)
  }

  expect rig.book.trail.size == trail_samples
}

test "a tip goes beside the approach that earned it" {
  var rig = Rig { car: Car(1, 64) }
  rig.open_and_shut()
  rig.book.note(Crossing { guest: rider(:child), step_mm: 0, tip: Tip { step: 5 } })
  rig.drive_to(2)
  rig.open_and_shut()
  for step in [7, 10] {
    tip = Tip { step, speed: 2, care: 1 }
    rig.book.note(Crossing { guest: rider(:porter), step_mm: 0, tip })
  }

  expect rig.book.approaches.map(approach => approach.cents()) == [5, 23]
  expect rig.book.cents() == 28
}
