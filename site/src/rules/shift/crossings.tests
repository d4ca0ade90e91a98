import ../guests { guest }

test "at one step, each guest decides by their own tolerance" {
  var shift = fixed_shift([guest("Wren", :wheelchair, 60, 9, 1), guest("Sam", :stroller, 60, 9, 1)])
  park(edit shift, 9, step_mm: -18)
  serve(edit shift)
  expect shift.places() == [:waiting, :aboard]
  expect shift.verdict_of(shift.guests[0]) == :too_low

  park(edit shift, 9)
  serve(edit shift)
  expect shift.places() == [:aboard, :aboard]
}

test "the car rises as a guest steps off, and that can stop the next one" {
  var shift = fixed_shift([guest("Otto", :porter, 70, 2, 1), guest("Sam", :stroller, 60, 2, 1)])
  park(edit shift, 2, step_mm: 25)
  serve(edit shift)
  park(edit shift, 1)
  shift.run(0, 5000)
  before = shift.car.step_mm()
  _ = shift.toggle_gate()
  shift.run(0, 400)
  _ = shift.toggle_gate()
  shift.run(0, 9000)

  // 190 kg comes off 34 m of cable, which gives 42 mm.
  expect shift.car.step_mm() - before == 42
  serve(edit shift)
  expect shift.places() == [:delivered, :aboard] and shift.verdict_of(shift.guests[1]) == :too_high
}

test "a guest waits if they'd overload the car, and gets in once someone has got out" {
  var shift = fixed_shift([guest("Big", :piano, 90, 9, 10), guest("Otto", :porter, 70, 10, 1)])
  park(edit shift, 9)
  serve(edit shift)
  expect shift.verdict_of(Guest { ..shift.guests[1], place: :waiting }) == :no_room
  park(edit shift, 10)
  serve(edit shift)
  expect shift.book.approaches[1].marks.map(mark => mark.crossing.guest.name) == ["Big", "Otto"]
}

test "those getting out go first, even if there's room for all, and each takes 1.1 seconds" {
  var shift = fixed_shift([
    guest("In", :child, 30, 10, 1),
    guest("Out", :child, 30, 9, 10),
    guest("Also out", :child, 30, 9, 10),
  ])
  park(edit shift, 9)
  serve(edit shift)
  park(edit shift, 10)

  // The gate takes 90 ticks to open, and 1.1 seconds is 275.
  expect crossing_ticks(edit shift) == [("Out", 90), ("Also out", 365), ("In", 640)]
}

test "a rider who refuses the step doesn't hold up a guest who accepts it" {
  var shift = fixed_shift([guest("Wren", :wheelchair, 60, 9, 10), guest("Pip", :child, 30, 10, 1)])
  park(edit shift, 9)
  serve(edit shift)
  park(edit shift, 10, step_mm: 30)
  expect crossing_ticks(edit shift) == [("Pip", 90)]
}
