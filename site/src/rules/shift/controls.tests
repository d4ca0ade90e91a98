import ../guests { guest }

// Presses an inch's button, and waits until the inch is over.
fn inch(edit shift: Shift, way: Way) {
  _ = shift.start_inch(way, :off)
  while shift.car.inch is not none { _ = shift.tick(0) }
}

// Pip is in the lobby's doorway, and sinks the car from 14 mm low to 21, which is too low for Vi.
fn sunk_by_pip() -> Shift {
  var shift = fixed_shift([guest("Pip", :child, 30, 1, 2), guest("Vi", :dowager, 60, 1, 2)])
  _ = shift.toggle_gate()
  shift.run(0, 500)
  expect shift.places() == [:aboard, :waiting] and shift.doorway_ms == 960
  shift
}

test "in the middle of serving a landing, one press shuts the gate, inches and opens it again" {
  var shift = sunk_by_pip()
  shift.run(0, 8000)
  expect shift.car.step_mm() == -21 and shift.verdict_of(shift.guests[1]) == :too_low

  _ = shift.start_inch(:up, :off)
  for _ in 0..400 {
    before = shift.car.machine.height
    _ = shift.tick(0)
    expect shift.car.gate == 0 or (shift.car.drive == 0 and shift.car.machine.height == before)
  }

  expect shift.car.is_gate_open() and shift.places() == [:aboard, :aboard]
  expect shift.book.approaches.map(approach => approach.tries) == [2]
}

test "an inch waits for a guest who is in the doorway" {
  var shift = sunk_by_pip()
  start = shift.car.machine.height
  _ = shift.start_inch(:down, :off)
  shift.run(0, 956)
  expect shift.car.is_gate_open() and shift.car.machine.height == start
  shift.run(0, 1400)
  expect shift.car.is_gate_open() and 9000 <= start - shift.car.machine.height <= 11_000
}

test "after an inch the gate is as the player last asked, before the press or since" {
  var shift = fixed_shift([dash()])
  serve(edit shift)
  (before, since) = (each(0..3), each(0..3))
  for _ in 0..before {
    _ = shift.toggle_gate()
    shift.run(0, 100)
  }

  _ = shift.start_inch(:up, :off)
  for _ in 0..since {
    shift.run(0, 100)
    _ = shift.toggle_gate()
  }

  shift.run(0, 2000)
  expect 9000 <= shift.car.machine.height <= 11_000
  expect shift.car.gate == if (before + since) % 2 == 0 { gate_travel_ms } else { 0 }
}

test "while an inch moves the hoist, the gate can be kept shut but can't be asked to open" {
  var shift = fixed_shift([dash()])
  serve(edit shift)
  _ = shift.start_inch(:up, :off)
  shift.run(0, 500)
  _ = shift.toggle_gate()
  expect shift.toggle_gate() fails car.GateRefusal.moving
  shift.run(0, 2000)
  expect shift.car.is_gate_shut() and 9000 <= shift.car.machine.height <= 11_000
}

test "the lever cancels an inch that's waiting for the gate, and the gate then stays shut" {
  var shift = sunk_by_pip()
  start = shift.car.machine.height
  _ = shift.start_inch(:down, :off)
  shift.run(10, 100)
  shift.run(0, 5000)
  expect shift.car.is_gate_shut() and shift.car.machine.height == start
}

test "an inch that takes the car over 250 mm from the landing leaves the gate locked" {
  (step_mm, is_open) = each((228, true), (245, false))
  var shift = fixed_shift([dash()])
  park(edit shift, 9, step_mm: step_mm)
  serve(edit shift)
  before = shift.car.step_mm()
  inch(edit shift, :up)
  shift.run(0, 5000)
  expect 9 <= shift.car.step_mm() - before <= 11 and shift.car.is_gate_open() == is_open
}

test "an inch's stop warms a cold brake by 12 °C in Full house, and by nothing elsewhere" {
  (job, celsius) = each((Job.full_house(7), 32), (Job.duty(:breakfast), 20))
  var shift = Shift.staged(job, [dash()])
  inch(edit shift, each(Way.all))
  expect shift.car.machine.brake_celsius() == celsius
}

test "the third inch wakes a sleepwalker, and none spills the tea" {
  var shift =
    full_house([guest("Nod", :sleepwalker, 60, 9, 1), guest("Mabel", :tea_cart, 57, 9, 1)])
  park(edit shift, 9)
  serve(edit shift)
  shuts_gate_first = each(true, false)
  if shuts_gate_first { _ = shift.toggle_gate() }
  for (way, sleep) in [(Way.up, 2), (Way.down, 1), (Way.up, 0)] {
    inch(edit shift, way)
    shift.run(0, 1000)
    expect shift.guests[0].sleep == sleep and shift.guests[1].tea_percent() == 100
  }

  expect shift.places() == [:aboard, :aboard]
}

fn rattles_in(edit shift: Shift, setting: Drive, ms: Int) -> Int {
  var rattles = 0
  for _ in 0..ms / tick_ms { rattles += shift.tick(setting).count(cue => cue == :rattle) }
  rattles
}

type Meddling = nothing | keeping_it_shut | moving_the_lever

test "an inch rattles an open gate as it shuts it, and again only if it reopens it" {
  var shift = fixed_shift([dash()])
  serve(edit shift)
  expect shift.start_inch(:up, :at(0)) == []
  expect shift.start_inch(:up, :off) == [:rattle] and shift.start_inch(:up, :off) == []
  meddling = each(Meddling.all)
  if meddling == :keeping_it_shut { expect shift.toggle_gate() == [:rattle] }
  if meddling == :moving_the_lever { expect rattles_in(edit shift, 10, 100) == 0 }
  expect rattles_in(edit shift, 0, 2000) == if meddling == :nothing { 1 } else { 0 }
}
