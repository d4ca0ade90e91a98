import ./guests { BodyKg, Kind }

fn guest(name: Str, kind: Kind, body_kg: BodyKg, from: Floor, to: Floor, at_ms: Int = 0) -> Guest {
  Guest { name, kind, body_kg, from, to, calls_at_ms: at_ms }
}

fn Shift.run(edit self, lever: Drive, ms: Int) {
  for _ in 0..ms / tick_ms { _ = @tick(lever) }
}

// Shuts the gate, and stops the car within a few millimeters of a step at a floor.
pub fn park(edit shift: Shift, floor: Floor, step_mm: Int = 0) {
  if shift.car.is_gate_wanted { shift.toggle_gate() }
  while not shift.car.is_gate_shut() { _ = shift.tick(0) }

  target = shaft.landing_mm(floor) + step_mm
  way = if target > shift.car.height_mm() { 1 } else { -1 }
  loop {
    gap = (target - shift.car.height_mm()) * way
    if gap < 100 and (target - shift.car.resting_mm()) * way <= 0 { break }
    _ = shift.tick(
      way * if gap > 4500 { 100 } else if gap > 600 { 55 } else if gap > 120 { 30 } else { 15 }
    )
  }

  shift.run(0, 1500)
}

// Opens the gate, and waits until nobody else will cross.
pub fn serve(edit shift: Shift) {
  shift.toggle_gate()
  shift.run(0, 600)
  while shift.doorway_ms > 0 { _ = shift.tick(0) }
}

fn Shift.places(self) -> List<Place> { @guests.map(guest => guest.place) }

test "the load counts the operator, each guest and their luggage" {
  var shift = Shift([guest("Otto", :porter, 70, 9, 10), guest("Pia", :child, 25, 9, 8)])
  expect shift.car.load == 64
  park(edit shift, 9)
  serve(edit shift)
  expect shift.car.load == 64 + 70 + 120 + 25
  park(edit shift, 10)
  serve(edit shift)
  expect shift.car.load == 64 + 25 and shift.places() == [:delivered, :aboard]
}

test "at one step, each guest decides by their own tolerance" {
  var shift = Shift([guest("Wren", :wheelchair, 60, 9, 1), guest("Sam", :stroller, 60, 9, 1)])
  park(edit shift, 9, step_mm: -18)
  serve(edit shift)
  expect shift.places() == [:waiting, :aboard]
  expect shift.verdict_of(shift.guests[0]) == :too_low

  park(edit shift, 9)
  serve(edit shift)
  expect shift.places() == [:aboard, :aboard]
}

test "the car rises as a guest steps off, and that can stop the next one" {
  var shift = Shift([guest("Otto", :porter, 70, 2, 1), guest("Sam", :stroller, 60, 2, 1)])
  park(edit shift, 2, step_mm: 25)
  serve(edit shift)
  park(edit shift, 1)
  shift.run(0, 5000)
  before = shift.car.step_mm()
  shift.toggle_gate()
  shift.run(0, 400)
  shift.toggle_gate()
  shift.run(0, 9000)

  // 190 kg comes off 34 m of cable, which gives 42 mm.
  expect shift.car.step_mm() - before == 42
  serve(edit shift)
  expect shift.places() == [:delivered, :aboard] and shift.verdict_of(shift.guests[1]) == :too_high
}

test "a guest waits if they'd overload the car, and gets in once someone has got out" {
  var shift = Shift([guest("Big", :piano, 90, 9, 10), guest("Otto", :porter, 70, 10, 1)])
  park(edit shift, 9)
  serve(edit shift)
  expect shift.verdict_of(Guest { ..shift.guests[1], place: :waiting }) == :no_room
  park(edit shift, 10)
  serve(edit shift)
  expect shift.book.approaches[1].marks.map(mark => mark.crossing.guest.name) == ["Big", "Otto"]
}

// The tick at which each guest crosses, while the gate stands open for five seconds.
fn crossing_ticks(edit shift: Shift) -> List<(Text, Int)> {
  var crossed = List<(Text, Int)>()
  shift.toggle_gate()
  for tick in 1..=1250 {
    before = shift.places()
    _ = shift.tick(0)
    for i, guest in shift.guests {
      if guest.place != before[i] { crossed.push((guest.name, tick)) }
    }
  }

  crossed
}

test "those getting out go first, even if there's room for all, and each takes 1.1 seconds" {
  var shift = Shift([
    guest("In", :child, 30, 10, 1),
    guest("Out", :child, 30, 9, 10),
    guest("Also out", :child, 30, 9, 10),
  ])
  park(edit shift, 9)
  serve(edit shift)
  park(edit shift, 10)

  // The gate takes 90 ticks to open, and 1.1 seconds is 275.
  expect crossing_ticks(edit shift) == [("Out", 90), ("Also out", 365), ("In", 640)]
}

test "a rider who refuses the step doesn't hold up a guest who accepts it" {
  var shift = Shift([guest("Wren", :wheelchair, 60, 9, 10), guest("Pip", :child, 30, 10, 1)])
  park(edit shift, 9)
  serve(edit shift)
  park(edit shift, 10, step_mm: 30)
  expect crossing_ticks(edit shift) == [("Pip", 90)]
}

test "a guest rings at their time, which comes sooner if the car has nothing to do" {
  var shift = Shift([
    guest("A", :child, 30, 2, 3, at_ms: 20_000),
    guest("B", :child, 30, 2, 3, at_ms: 30_000),
  ])
  shift.run(0, 1000)
  expect shift.places() == [:waiting, :expected]
  shift.run(0, 9900)
  expect shift.places() == [:waiting, :expected]
  shift.run(0, 100)
  expect shift.places() == [:waiting, :waiting]
}

test "a buffer wakes a sleeper who is aboard, and brings back nobody who has left" {
  var shift = Shift([guest("Sam", :stroller, 60, 9, 10), guest("Nod", :sleepwalker, 60, 9, 1)])
  for floor in [9, 10] {
    park(edit shift, floor)
    serve(edit shift)
  }

  expect shift.places() == [:delivered, :aboard] and shift.guests[1].sleep == 2
  takings = shift.book.cents()
  shift.toggle_gate()
  shift.run(100, 3000)
  expect shift.guests[1].sleep == 0

  park(edit shift, 9)
  serve(edit shift)
  expect shift.places() == [:delivered, :aboard] and shift.book.cents() == takings
}

type Move = hold(Drive, u8) | toggle

test "whatever the operator does, every crossing is logged and within tolerance" (
  moves: List<Move>,
) {
  var shift = Shift(Kind.all.map(kind => guest(kind.name, kind, 40, 1, 2)))
  for move in moves {
    match move {
      :hold(lever, length) => shift.run(lever, Int(length) * 8)
      :toggle => shift.toggle_gate() catch _ { continue }
    }
  }

  crossings = shift.book.approaches.flat_map(approach => approach.marks.map(mark => mark.crossing))
  expect crossings.size == shift.count_at(:aboard) + 2 * shift.count_at(:delivered)
  expect crossings.all(crossing => crossing.step_mm.abs() <= crossing.guest.kind.tolerance_mm)
}

// With three floors, visits often come back to the same one. The lobby has the most stretch.
type LowFloor = Int where 1 <= it <= 3
type Miss = Int where -70 <= it <= 70
data Visit { floor: LowFloor, step_mm: Miss, hits_buffer: Bool }
type Visits = List<Visit> where it.size <= 8

test "each tip is entered under the stop at which it was paid, however the stops go" (
  visits: Visits,
) {
  var shift = Shift(
    Kind.all.map(kind => guest(kind.name, kind, 40, 1 + Int(kind) % 3, 1 + (Int(kind) + 1) % 3))
  )

  // The floor of each stop, and who was seen to cross there. To stay at a floor is the same stop.
  var stops = List<(Floor, List<Text>)>()
  for visit in visits {
    if visit.hits_buffer { shift.run(-100, 6000) }
    has_left = visit.hits_buffer and visit.floor != 1
    park(edit shift, visit.floor, step_mm: visit.step_mm)
    if has_left or stops.last()?.0 != visit.floor { stops.push((visit.floor, [])) }

    for (name, _) in crossing_ticks(edit shift) { stops[stops.size - 1].1.push(name) }
    shift.toggle_gate()
    while not shift.car.is_gate_shut() { _ = shift.tick(0) }
  }

  entered = shift.book.approaches.map(
    approach => (approach.floor, approach.marks.map(mark => mark.crossing.guest.name))
  )
  expect entered == stops
}
