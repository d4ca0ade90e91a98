import ../guests { guest }

test "a guest rings at their time, which comes sooner if the car has nothing to do" {
  var shift = fixed_shift([
    guest("A", :child, 30, 2, 3, calls_at: 20s),
    guest("B", :child, 30, 2, 3, calls_at: 30s),
  ])
  shift.run(0, 1000)
  expect shift.places() == [:waiting, :expected]
  shift.run(0, 9900)
  expect shift.places() == [:waiting, :expected]
  shift.run(0, 100)
  expect shift.places() == [:waiting, :waiting]
}

test "a buffer wakes a sleeper who is aboard, and brings back nobody who has left" {
  var shift =
    fixed_shift([guest("Sam", :stroller, 60, 9, 10), guest("Nod", :sleepwalker, 60, 9, 1)])
  for floor in [9, 10] {
    park(edit shift, floor)
    serve(edit shift)
  }

  expect shift.places() == [:delivered, :aboard] and shift.guests[1].sleep == 2
  takings = shift.book.cents()
  _ = shift.toggle_gate()
  shift.run(100, 3000)
  expect shift.guests[1].sleep == 0

  park(edit shift, 9)
  serve(edit shift)
  expect shift.places() == [:delivered, :aboard] and shift.book.cents() == takings
}
