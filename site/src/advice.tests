import ./rules/guests { guest }
import ./rules/shift { fixed_shift, park, serve }

test "the advice follows a guest from their call to their floor" {
  var shift = fixed_shift([guest("Wren", :wheelchair, 70, 9, 1)])
  expect on_shift(shift, 0) == "Nobody is ringing just now."
  _ = shift.tick(0)
  expect on_shift(shift, 0) == "Wren is ringing from floor 9."
  park(edit shift, 9, step_mm: -400)
  expect on_shift(shift, 0) == "Too low for Wren, who takes 8 mm. Nudge the car up."
  park(edit shift, 9, step_mm: 40)
  serve(edit shift)
  expect on_shift(shift, 0)
    == "Too high for Wren, who takes 8 mm. Shut the gate and nudge the car down."
  expect on_shift(shift, -10).starts_with("The motor is cut out")
  park(edit shift, 9)
  expect on_shift(shift, 0) == "That will do for Wren. Open the gate."
  serve(edit shift)
  expect on_shift(shift, 0) == "Shut the gate. Take Wren to the lobby. Stop dead level."
}

test "the advice names the piano mover who gets in first, and not the guest behind him" {
  var shift = fixed_shift([guest("Sal", :piano, 70, 1, 10), guest("Maestro", :hurried, 70, 1, 10)])
  _ = shift.tick(0)
  expect on_shift(shift, 0) == "That will do for Sal. Open the gate."
}

data Caller { kind: guests.Kind, is_getting_out: Bool }
type Callers = List<Caller> where 1 <= it.size <= 5
type Miss = Int where -70 <= it <= 70

test "a stop is said to do for just the guest who then crosses first, if anyone does" (
  callers: Callers,
  step_mm: Miss,
) {
  var list = List<Guest>()
  for i, caller in callers {
    (from, to) = if caller.is_getting_out { (9, 10) } else { (10, 9) }
    list.push(guest("Guest {i}", caller.kind, 70, from, to))
  }

  var shift = fixed_shift(list)
  park(edit shift, 9)
  serve(edit shift)
  park(edit shift, 10, step_mm: step_mm)
  for _ in 0..1000 { _ = shift.tick(0) }
  said = on_shift(shift, 0)

  serve(edit shift)
  if shift.book.approaches[1].marks.first() is some(mark) {
    expect said == "That will do for {mark.crossing.guest.name}. Open the gate."
  } else {
    expect not said.starts_with("That will do")
  }
}

test "the advice gives each kind of guest's real tolerance" {
  kind = each(guests.Kind.all)
  var shift = fixed_shift([guest("Ada", kind, 70, 9, 1)])
  park(edit shift, 9, step_mm: 100)
  expect on_shift(shift, 0)
    == "Too high for Ada, who takes {kind.tolerance_mm} mm. Nudge the car down."
}

test "the advice doesn't send the car for someone who wouldn't fit" {
  var shift = fixed_shift([guest("Sal", :piano, 70, 9, 1), guest("Otto", :porter, 70, 8, 1)])
  park(edit shift, 9)
  serve(edit shift)
  expect on_shift(shift, 0) == "Shut the gate. Take Sal to the lobby."
  park(edit shift, 8)
  expect on_shift(shift, 0) == "There's no room for Otto until someone gets out."
}

test "a bouncing car is told to wait, and not to go up and down by turns" {
  var shift = fixed_shift([guest("Sam", :stroller, 70, 2, 1)])
  while shift.car.resting_mm() < 3200 { _ = shift.tick(70) }
  var said = Set<Text>()
  for _ in 0..1500 {
    _ = shift.tick(0)
    if shift.car.machine.speed == 0 { said.add(on_shift(shift, 0)) }
  }

  expect said
    == Set.of(["Nearly there. Let the bouncing die down.", "That will do for Sam. Open the gate."])
}

test "a hard stop with the tea aboard is pointed out, and a sleeper's clunks are counted" {
  var shift =
    fixed_shift([guest("Nod", :sleepwalker, 70, 9, 2), guest("Mabel", :tea_cart, 70, 9, 1)])
  park(edit shift, 9)
  serve(edit shift)
  _ = shift.toggle_gate()
  for _ in 0..700 { _ = shift.tick(-100) }
  expect on_shift(shift, -100) == "Take Nod to floor 2. 3 more clunks will wake them."
  _ = shift.tick(0)
  expect on_shift(shift, 0) == "The tea is spilling!"
  for _ in 0..700 { _ = shift.tick(0) }
  expect on_shift(shift, 0) == "Take Nod to floor 2. 2 more clunks will wake them."
  expect 10 < shift.guests[1].tea_percent() < 50
}
