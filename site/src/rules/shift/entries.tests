import ../guests { Kind, guest }

type Move = hold(Drive, u8) | toggle | inch(Way, u8)

test "whatever the operator does, every crossing is logged and within tolerance" (
  moves: List<Move>,
) {
  var shift = fixed_shift(Kind.all.map(kind => guest(kind.name, kind, 40, 1, 2)))
  for move in moves {
    match move {
      :hold(setting, length) => shift.run(setting, Int(length) * 8)
      :toggle => _ = shift.toggle_gate() catch _ { continue }
      :inch(way, length) => {
        _ = shift.start_inch(way, :off)
        shift.run(0, Int(length) * 8)
      }
    }
  }

  crossings = shift.book.approaches.flat_map(approach => approach.marks.map(mark => mark.crossing))
  expect crossings.size == shift.count_at(:aboard) + 2 * shift.count_at(:delivered)
  expect crossings.all(crossing => crossing.step_mm.abs() <= crossing.guest.kind.tolerance_mm)
}

// With three floors, visits often come back to the same one. The lobby has the most stretch.
type LowFloor = Int where 1 <= it <= 3
type Miss = Int where -70 <= it <= 70
data Visit { floor: LowFloor, step_mm: Miss, hits_buffer: Bool }
type Visits = List<Visit> where it.size <= 8

test "each tip is entered under the stop at which it was paid, however the stops go" (
  visits: Visits,
) {
  var shift = fixed_shift(
    Kind.all.map(kind => guest(kind.name, kind, 40, 1 + Int(kind) % 3, 1 + (Int(kind) + 1) % 3))
  )

  // The floor of each stop, and who was seen to cross there. To stay at a floor is the same stop.
  var stops = List<(Floor, List<Text>)>()
  for visit in visits {
    if visit.hits_buffer { shift.run(-100, 6000) }
    has_left = visit.hits_buffer and visit.floor != 1
    park(edit shift, visit.floor, step_mm: visit.step_mm)
    if has_left or stops.last()?.0 != visit.floor { stops.push((visit.floor, [])) }

    for (name, _) in crossing_ticks(edit shift) { stops[stops.size - 1].1.push(name) }
    _ = shift.toggle_gate()
    while not shift.car.is_gate_shut() { _ = shift.tick(0) }
  }

  entered = shift.book.approaches.map(
    approach => (approach.floor, approach.marks.map(mark => mark.crossing.guest.name))
  )
  expect entered == stops
}
