import ../guests { guest }

// Opens the gate so that it's fully open at just this time, and waits until then.
fn open_at(edit shift: Shift, clock_ms: Int) {
  wait_until(edit shift, clock_ms - gate_travel_ms)
  _ = shift.toggle_gate()
  wait_until(edit shift, clock_ms)
}

test "a guest who is left waiting takes the stairs as their patience ends, and never returns" {
  var shift = full_house([dash()])
  wait_until(edit shift, 54_996)
  expect shift.places() == [:waiting]
  expect shift.tick(0) == [:took_stairs(Guest { ..dash(), place: :took_stairs })]
  expect shift.clock_ms == 55_000 and shift.car.load == 64

  park(edit shift, 6)
  serve(edit shift)
  expect shift.places() == [:took_stairs] and shift.car.load == 64 and shift.book.cents() == 0
}

test "one who gets in with a second to spare stays aboard, and loses only their tips" {
  var shift = full_house([dash()])
  wait_until(edit shift, 10_000)
  park(edit shift, 6, step_mm: 2)
  open_at(edit shift, 54_000)
  boarding = shift.crossing() else panic("he didn't get in")
  expect boarding.step_mm == 2 and boarding.tip.cents() == 20 and boarding.loss().cents() == 0

  park(edit shift, 7, step_mm: 24)
  expect shift.places() == [:aboard]
  open_at(edit shift, 70_000)
  leaving = shift.crossing() else panic("he didn't get out")
  expect leaving.step_mm == 24 and leaving.tip.cents() == 12
  expect leaving.loss() == tips.Tip { step: 8, speed: 20 } and shift.book.loss() == leaving.loss()
}

test "one who can get in at the very instant does, and a tick later is too late" {
  (open_ms, place) = each((55_000, Place.aboard), (55_004, Place.took_stairs))
  var shift = full_house([dash(), guest("Nod", :sleepwalker, 60, 1, 2)])
  park(edit shift, 6)
  open_at(edit shift, open_ms)
  expect shift.places()[0] == place
}

test "one who refuses the step takes the stairs, and so does one whose turn comes too late" {
  var refused = full_house([guest("Wren", :wheelchair, 60, 1, 2)])
  serve(edit refused)
  wait_until(edit refused, 120_000)
  expect refused.places() == [:took_stairs]

  var queued = full_house([guest("Nod", :sleepwalker, 60, 6, 2), dash()])
  park(edit queued, 6)
  open_at(edit queued, 54_500)
  wait_until(edit queued, 55_000)
  expect queued.places() == [:aboard, :took_stairs]
}

test "a porter who doesn't fit takes the stairs from an open gate, dead level" {
  var shift = full_house([guest("Sal", :piano, 96, 9, 1), guest("Otto", :porter, 74, 10, 1)])
  park(edit shift, 9)
  serve(edit shift)
  park(edit shift, 10)
  serve(edit shift)
  wait_until(edit shift, 119_996)
  expect shift.car.step_mm() == 0 and shift.places() == [:aboard, :waiting]
  _ = shift.tick(0)
  expect shift.places() == [:aboard, :took_stairs] and shift.car.load == 400
}

// The third takes the stairs at 47 seconds, with Sam aboard, Pip waiting and Late a second away.
fn after_the_third() -> Shift {
  var shift = full_house([
    guest("Sam", :stroller, 60, 1, 2),
    guest("Pip", :child, 30, 3, 2),
    guest("First", :hurried, 60, 9, 1),
    guest("Second", :hurried, 60, 9, 1, calls_at: 1s),
    guest("Third", :hurried, 60, 9, 1, calls_at: 2s),
    guest("Late", :child, 30, 2, 1, calls_at: 48s),
  ])

  serve(edit shift)
  wait_until(edit shift, 46_996)
  expect not shift.have_calls_stopped()
  _ = shift.tick(0)
  expect shift.have_calls_stopped()
  shift
}

test "after the third takes the stairs nobody rings, but those who are waiting may still ride" {
  var shift = after_the_third()
  for floor in [3, 2] {
    expect not shift.is_over()
    park(edit shift, floor)
    serve(edit shift)
  }

  expect shift.is_over() and shift.count_at(:took_stairs) == 3
  expect shift.places()[..2] == [:delivered, :delivered] and shift.places()[5] == :expected
}

test "a fourth may take the stairs too, and the shift ends only once the rider is out" {
  var shift = after_the_third()
  wait_until(edit shift, 200_000)
  expect shift.count_at(:took_stairs) == 4 and not shift.is_over()
  park(edit shift, 2)
  open_at(edit shift, 220_000)
  while not shift.is_over() { _ = shift.tick(0) }

  // With no call to come, the clock doesn't hurry while he's in the doorway.
  expect shift.clock_ms == 221_100 and shift.places()[5] == :expected
}
