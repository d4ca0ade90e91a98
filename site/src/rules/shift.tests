import ./guests { Kind, guest }

pub fn fixed_shift(list: [Guest]) -> Shift { Shift.staged(:duty(:breakfast), list) }

fn full_house(list: [Guest]) -> Shift { Shift.staged(:full_house(7), list) }

fn Shift.run(edit self, setting: Drive, ms: Int) {
  for _ in 0..ms / tick_ms { _ = @tick(setting) }
}

// Shuts the gate, and stops the car within a few millimeters of a step at a floor.
pub fn park(edit shift: Shift, floor: Floor, step_mm: Int = 0) {
  if shift.car.is_gate_unlocked() { _ = shift.toggle_gate() }
  while not shift.car.is_gate_shut() { _ = shift.tick(0) }

  target = shaft.landing_mm(floor) + step_mm
  way = if target > shift.car.height_mm() { 1 } else { -1 }
  loop {
    gap = (target - shift.car.height_mm()) * way
    if gap < 100 and (target - shift.car.resting_mm()) * way <= 0 { break }
    _ = shift.tick(
      way * if gap > 4500 { 100 } else if gap > 600 { 55 } else if gap > 120 { 30 } else { 15 }
    )
  }

  shift.run(0, 1500)
}

// Opens the gate, and waits until nobody else will cross.
pub fn serve(edit shift: Shift) {
  _ = shift.toggle_gate()
  shift.run(0, 600)
  while shift.doorway_ms > 0 { _ = shift.tick(0) }
}

fn Shift.places(self) -> List<Place> { @guests.map(guest => guest.place) }

test "the load counts the operator, each guest and their luggage" {
  var shift = fixed_shift([guest("Otto", :porter, 70, 9, 10), guest("Pia", :child, 25, 9, 8)])
  expect shift.car.load == 64
  park(edit shift, 9)
  serve(edit shift)
  expect shift.car.load == 64 + 70 + 120 + 25
  park(edit shift, 10)
  serve(edit shift)
  expect shift.car.load == 64 + 25 and shift.places() == [:delivered, :aboard]
}

test "at one step, each guest decides by their own tolerance" {
  var shift = fixed_shift([guest("Wren", :wheelchair, 60, 9, 1), guest("Sam", :stroller, 60, 9, 1)])
  park(edit shift, 9, step_mm: -18)
  serve(edit shift)
  expect shift.places() == [:waiting, :aboard]
  expect shift.verdict_of(shift.guests[0]) == :too_low

  park(edit shift, 9)
  serve(edit shift)
  expect shift.places() == [:aboard, :aboard]
}

test "the car rises as a guest steps off, and that can stop the next one" {
  var shift = fixed_shift([guest("Otto", :porter, 70, 2, 1), guest("Sam", :stroller, 60, 2, 1)])
  park(edit shift, 2, step_mm: 25)
  serve(edit shift)
  park(edit shift, 1)
  shift.run(0, 5000)
  before = shift.car.step_mm()
  _ = shift.toggle_gate()
  shift.run(0, 400)
  _ = shift.toggle_gate()
  shift.run(0, 9000)

  // 190 kg comes off 34 m of cable, which gives 42 mm.
  expect shift.car.step_mm() - before == 42
  serve(edit shift)
  expect shift.places() == [:delivered, :aboard] and shift.verdict_of(shift.guests[1]) == :too_high
}

test "a guest waits if they'd overload the car, and gets in once someone has got out" {
  var shift = fixed_shift([guest("Big", :piano, 90, 9, 10), guest("Otto", :porter, 70, 10, 1)])
  park(edit shift, 9)
  serve(edit shift)
  expect shift.verdict_of(Guest { ..shift.guests[1], place: :waiting }) == :no_room
  park(edit shift, 10)
  serve(edit shift)
  expect shift.book.approaches[1].marks.map(mark => mark.crossing.guest.name) == ["Big", "Otto"]
}

// The tick at which each guest crosses, while the gate stands open for five seconds.
fn crossing_ticks(edit shift: Shift) -> List<(Text, Int)> {
  var crossed = List<(Text, Int)>()
  _ = shift.toggle_gate()
  for tick in 1..=1250 {
    before = shift.places()
    _ = shift.tick(0)
    for i, guest in shift.guests {
      if guest.place != before[i] { crossed.push((guest.name, tick)) }
    }
  }

  crossed
}

test "those getting out go first, even if there's room for all, and each takes 1.1 seconds" {
  var shift = fixed_shift([
    guest("In", :child, 30, 10, 1),
    guest("Out", :child, 30, 9, 10),
    guest("Also out", :child, 30, 9, 10),
  ])
  park(edit shift, 9)
  serve(edit shift)
  park(edit shift, 10)

  // The gate takes 90 ticks to open, and 1.1 seconds is 275.
  expect crossing_ticks(edit shift) == [("Out", 90), ("Also out", 365), ("In", 640)]
}

test "a rider who refuses the step doesn't hold up a guest who accepts it" {
  var shift = fixed_shift([guest("Wren", :wheelchair, 60, 9, 10), guest("Pip", :child, 30, 10, 1)])
  park(edit shift, 9)
  serve(edit shift)
  park(edit shift, 10, step_mm: 30)
  expect crossing_ticks(edit shift) == [("Pip", 90)]
}

test "a guest rings at their time, which comes sooner if the car has nothing to do" {
  var shift = fixed_shift([
    guest("A", :child, 30, 2, 3, calls_at: 20s),
    guest("B", :child, 30, 2, 3, calls_at: 30s),
  ])
  shift.run(0, 1000)
  expect shift.places() == [:waiting, :expected]
  shift.run(0, 9900)
  expect shift.places() == [:waiting, :expected]
  shift.run(0, 100)
  expect shift.places() == [:waiting, :waiting]
}

test "a buffer wakes a sleeper who is aboard, and brings back nobody who has left" {
  var shift =
    fixed_shift([guest("Sam", :stroller, 60, 9, 10), guest("Nod", :sleepwalker, 60, 9, 1)])
  for floor in [9, 10] {
    park(edit shift, floor)
    serve(edit shift)
  }

  expect shift.places() == [:delivered, :aboard] and shift.guests[1].sleep == 2
  takings = shift.book.cents()
  _ = shift.toggle_gate()
  shift.run(100, 3000)
  expect shift.guests[1].sleep == 0

  park(edit shift, 9)
  serve(edit shift)
  expect shift.places() == [:delivered, :aboard] and shift.book.cents() == takings
}

type Move = hold(Drive, u8) | toggle | inch(Way, u8)

test "whatever the operator does, every crossing is logged and within tolerance" (
  moves: List<Move>,
) {
  var shift = fixed_shift(Kind.all.map(kind => guest(kind.name, kind, 40, 1, 2)))
  for move in moves {
    match move {
      :hold(setting, length) => shift.run(setting, Int(length) * 8)
      :toggle => _ = shift.toggle_gate() catch _ { continue }
      :inch(way, length) => {
        _ = shift.start_inch(way, :off)
        shift.run(0, Int(length) * 8)
      }
    }
  }

  crossings = shift.book.approaches.flat_map(approach => approach.marks.map(mark => mark.crossing))
  expect crossings.size == shift.count_at(:aboard) + 2 * shift.count_at(:delivered)
  expect crossings.all(crossing => crossing.step_mm.abs() <= crossing.guest.kind.tolerance_mm)
}

// With three floors, visits often come back to the same one. The lobby has the most stretch.
type LowFloor = Int where 1 <= it <= 3
type Miss = Int where -70 <= it <= 70
data Visit { floor: LowFloor, step_mm: Miss, hits_buffer: Bool }
type Visits = List<Visit> where it.size <= 8

test "each tip is entered under the stop at which it was paid, however the stops go" (
  visits: Visits,
) {
  var shift = fixed_shift(
    Kind.all.map(kind => guest(kind.name, kind, 40, 1 + Int(kind) % 3, 1 + (Int(kind) + 1) % 3))
  )

  // The floor of each stop, and who was seen to cross there. To stay at a floor is the same stop.
  var stops = List<(Floor, List<Text>)>()
  for visit in visits {
    if visit.hits_buffer { shift.run(-100, 6000) }
    has_left = visit.hits_buffer and visit.floor != 1
    park(edit shift, visit.floor, step_mm: visit.step_mm)
    if has_left or stops.last()?.0 != visit.floor { stops.push((visit.floor, [])) }

    for (name, _) in crossing_ticks(edit shift) { stops[stops.size - 1].1.push(name) }
    _ = shift.toggle_gate()
    while not shift.car.is_gate_shut() { _ = shift.tick(0) }
  }

  entered = shift.book.approaches.map(
    approach => (approach.floor, approach.marks.map(mark => mark.crossing.guest.name))
  )
  expect entered == stops
}

// Leaves the lever alone until the shift's clock reaches a time.
pub fn wait_until(edit shift: Shift, clock_ms: Int) {
  while shift.clock_ms < clock_ms { _ = shift.tick(0) }
}

// Opens the gate so that it's fully open at just this time, and waits until then.
fn open_at(edit shift: Shift, clock_ms: Int) {
  wait_until(edit shift, clock_ms - gate_travel_ms)
  _ = shift.toggle_gate()
  wait_until(edit shift, clock_ms)
}

fn dash() -> Guest { guest("Mr. Dash", :hurried, 84, 6, 7, calls_at: 10s) }

test "a guest who is left waiting takes the stairs as their patience ends, and never returns" {
  var shift = full_house([dash()])
  wait_until(edit shift, 54_996)
  expect shift.places() == [:waiting]
  expect shift.tick(0) == [:took_stairs(Guest { ..dash(), place: :took_stairs })]
  expect shift.clock_ms == 55_000 and shift.car.load == 64

  park(edit shift, 6)
  serve(edit shift)
  expect shift.places() == [:took_stairs] and shift.car.load == 64 and shift.book.cents() == 0
}

test "one who gets in with a second to spare stays aboard, and loses only their tips" {
  var shift = full_house([dash()])
  wait_until(edit shift, 10_000)
  park(edit shift, 6, step_mm: 2)
  open_at(edit shift, 54_000)
  boarding = shift.crossing() else panic("he didn't get in")
  expect boarding.step_mm == 2 and boarding.tip.cents() == 20 and boarding.loss().cents() == 0

  park(edit shift, 7, step_mm: 24)
  expect shift.places() == [:aboard]
  open_at(edit shift, 70_000)
  leaving = shift.crossing() else panic("he didn't get out")
  expect leaving.step_mm == 24 and leaving.tip.cents() == 12
  expect leaving.loss() == tips.Tip { step: 8, speed: 20 } and shift.book.loss() == leaving.loss()
}

test "one who can get in at the very instant does, and a tick later is too late" {
  (open_ms, place) = each((55_000, Place.aboard), (55_004, Place.took_stairs))
  var shift = full_house([dash(), guest("Nod", :sleepwalker, 60, 1, 2)])
  park(edit shift, 6)
  open_at(edit shift, open_ms)
  expect shift.places()[0] == place
}

test "one who refuses the step takes the stairs, and so does one whose turn comes too late" {
  var refused = full_house([guest("Wren", :wheelchair, 60, 1, 2)])
  serve(edit refused)
  wait_until(edit refused, 120_000)
  expect refused.places() == [:took_stairs]

  var queued = full_house([guest("Nod", :sleepwalker, 60, 6, 2), dash()])
  park(edit queued, 6)
  open_at(edit queued, 54_500)
  wait_until(edit queued, 55_000)
  expect queued.places() == [:aboard, :took_stairs]
}

test "a porter who doesn't fit takes the stairs from an open gate, dead level" {
  var shift = full_house([guest("Sal", :piano, 96, 9, 1), guest("Otto", :porter, 74, 10, 1)])
  park(edit shift, 9)
  serve(edit shift)
  park(edit shift, 10)
  serve(edit shift)
  wait_until(edit shift, 119_996)
  expect shift.car.step_mm() == 0 and shift.places() == [:aboard, :waiting]
  _ = shift.tick(0)
  expect shift.places() == [:aboard, :took_stairs] and shift.car.load == 400
}

// The third takes the stairs at 47 seconds, with Sam aboard, Pip waiting and Late a second away.
fn after_the_third() -> Shift {
  var shift = full_house([
    guest("Sam", :stroller, 60, 1, 2),
    guest("Pip", :child, 30, 3, 2),
    guest("First", :hurried, 60, 9, 1),
    guest("Second", :hurried, 60, 9, 1, calls_at: 1s),
    guest("Third", :hurried, 60, 9, 1, calls_at: 2s),
    guest("Late", :child, 30, 2, 1, calls_at: 48s),
  ])

  serve(edit shift)
  wait_until(edit shift, 46_996)
  expect not shift.have_calls_stopped()
  _ = shift.tick(0)
  expect shift.have_calls_stopped()
  shift
}

test "after the third takes the stairs nobody rings, but those who are waiting may still ride" {
  var shift = after_the_third()
  for floor in [3, 2] {
    expect not shift.is_over()
    park(edit shift, floor)
    serve(edit shift)
  }

  expect shift.is_over() and shift.count_at(:took_stairs) == 3
  expect shift.places()[..2] == [:delivered, :delivered] and shift.places()[5] == :expected
}

test "a fourth may take the stairs too, and the shift ends only once the rider is out" {
  var shift = after_the_third()
  wait_until(edit shift, 200_000)
  expect shift.count_at(:took_stairs) == 4 and not shift.is_over()
  park(edit shift, 2)
  open_at(edit shift, 220_000)
  while not shift.is_over() { _ = shift.tick(0) }

  // With no call to come, the clock doesn't hurry while he's in the doorway.
  expect shift.clock_ms == 221_100 and shift.places()[5] == :expected
}

test "a tap of the lever warms a cold brake by 12 °C in Full house, and by nothing elsewhere" {
  (job, celsius) = each((Job.full_house(7), 32), (Job.duty(:breakfast), 20))
  var shift = Shift.staged(job, [dash()])
  shift.run(0, 1000)
  shift.run(15, 100)
  expect shift.car.machine.brake_celsius() == 20
  while shift.car.machine.speed != 0 { _ = shift.tick(0) }
  expect shift.car.machine.brake_celsius() == celsius

  // In 70 seconds, the 12 °C fall to 12 / e.
  shift.run(0, 70_000)
  expect shift.car.machine.brake_celsius() == if job is :full_house(_) { 24 } else { 20 }
}

// Presses an inch's button, and waits until the inch is over.
fn inch(edit shift: Shift, way: Way) {
  _ = shift.start_inch(way, :off)
  while shift.car.inch is not none { _ = shift.tick(0) }
}

// Pip is in the lobby's doorway, and sinks the car from 14 mm low to 21, which is too low for Vi.
fn sunk_by_pip() -> Shift {
  var shift = fixed_shift([guest("Pip", :child, 30, 1, 2), guest("Vi", :dowager, 60, 1, 2)])
  _ = shift.toggle_gate()
  shift.run(0, 500)
  expect shift.places() == [:aboard, :waiting] and shift.doorway_ms == 960
  shift
}

test "in the middle of serving a landing, one press shuts the gate, inches and opens it again" {
  var shift = sunk_by_pip()
  shift.run(0, 8000)
  expect shift.car.step_mm() == -21 and shift.verdict_of(shift.guests[1]) == :too_low

  _ = shift.start_inch(:up, :off)
  for _ in 0..400 {
    before = shift.car.machine.height
    _ = shift.tick(0)
    expect shift.car.gate == 0 or (shift.car.drive == 0 and shift.car.machine.height == before)
  }

  expect shift.car.is_gate_open() and shift.places() == [:aboard, :aboard]
  expect shift.book.approaches.map(approach => approach.tries) == [2]
}

test "an inch waits for a guest who is in the doorway" {
  var shift = sunk_by_pip()
  start = shift.car.machine.height
  _ = shift.start_inch(:down, :off)
  shift.run(0, 956)
  expect shift.car.is_gate_open() and shift.car.machine.height == start
  shift.run(0, 1400)
  expect shift.car.is_gate_open() and 9000 <= start - shift.car.machine.height <= 11_000
}

test "after an inch the gate is as the player last asked, before the press or since" {
  var shift = fixed_shift([dash()])
  serve(edit shift)
  (before, since) = (each(0..3), each(0..3))
  for _ in 0..before {
    _ = shift.toggle_gate()
    shift.run(0, 100)
  }

  _ = shift.start_inch(:up, :off)
  for _ in 0..since {
    shift.run(0, 100)
    _ = shift.toggle_gate()
  }

  shift.run(0, 2000)
  expect 9000 <= shift.car.machine.height <= 11_000
  expect shift.car.gate == if (before + since) % 2 == 0 { gate_travel_ms } else { 0 }
}

test "while an inch moves the hoist, the gate can be kept shut but can't be asked to open" {
  var shift = fixed_shift([dash()])
  serve(edit shift)
  _ = shift.start_inch(:up, :off)
  shift.run(0, 500)
  _ = shift.toggle_gate()
  expect shift.toggle_gate() fails car.GateRefusal.moving
  shift.run(0, 2000)
  expect shift.car.is_gate_shut() and 9000 <= shift.car.machine.height <= 11_000
}

test "the lever cancels an inch that's waiting for the gate, and the gate then stays shut" {
  var shift = sunk_by_pip()
  start = shift.car.machine.height
  _ = shift.start_inch(:down, :off)
  shift.run(10, 100)
  shift.run(0, 5000)
  expect shift.car.is_gate_shut() and shift.car.machine.height == start
}

test "an inch that takes the car over 250 mm from the landing leaves the gate locked" {
  (step_mm, is_open) = each((228, true), (245, false))
  var shift = fixed_shift([dash()])
  park(edit shift, 9, step_mm: step_mm)
  serve(edit shift)
  before = shift.car.step_mm()
  inch(edit shift, :up)
  shift.run(0, 5000)
  expect 9 <= shift.car.step_mm() - before <= 11 and shift.car.is_gate_open() == is_open
}

test "an inch's stop warms a cold brake by 12 °C in Full house, and by nothing elsewhere" {
  (job, celsius) = each((Job.full_house(7), 32), (Job.duty(:breakfast), 20))
  var shift = Shift.staged(job, [dash()])
  inch(edit shift, each(Way.all))
  expect shift.car.machine.brake_celsius() == celsius
}

test "the third inch wakes a sleepwalker, and none spills the tea" {
  var shift =
    full_house([guest("Nod", :sleepwalker, 60, 9, 1), guest("Mabel", :tea_cart, 57, 9, 1)])
  park(edit shift, 9)
  serve(edit shift)
  shuts_gate_first = each(true, false)
  if shuts_gate_first { _ = shift.toggle_gate() }
  for (way, sleep) in [(Way.up, 2), (Way.down, 1), (Way.up, 0)] {
    inch(edit shift, way)
    shift.run(0, 1000)
    expect shift.guests[0].sleep == sleep and shift.guests[1].tea_percent() == 100
  }

  expect shift.places() == [:aboard, :aboard]
}

fn rattles_in(edit shift: Shift, setting: Drive, ms: Int) -> Int {
  var rattles = 0
  for _ in 0..ms / tick_ms { rattles += shift.tick(setting).count(cue => cue == :rattle) }
  rattles
}

type Meddling = nothing | keeping_it_shut | moving_the_lever

test "an inch rattles an open gate as it shuts it, and again only if it reopens it" {
  var shift = fixed_shift([dash()])
  serve(edit shift)
  expect shift.start_inch(:up, :at(0)) == []
  expect shift.start_inch(:up, :off) == [:rattle] and shift.start_inch(:up, :off) == []
  meddling = each(Meddling.all)
  if meddling == :keeping_it_shut { expect shift.toggle_gate() == [:rattle] }
  if meddling == :moving_the_lever { expect rattles_in(edit shift, 10, 100) == 0 }
  expect rattles_in(edit shift, 0, 2000) == if meddling == :nothing { 1 } else { 0 }
}
