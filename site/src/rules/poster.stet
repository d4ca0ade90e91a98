// A moment for the first screen. The tea cart has sunk the car, and the next guests won't follow.
import ./rota { call }
import ./shift { Shift }

pub fn moment() -> Shift {
  var shift = Shift.staged(:duty(:tea), [
    call(0, "Mabel", :tea_cart, 57, 1, 7),
    call(0, "Judge Amari", :wheelchair, 76, 1, 9),
    call(0, "Lady Plume", :dowager, 58, 1, 4),
    call(0, "Mr. Nod", :sleepwalker, 73, 2, 10),
    call(0, "Otto", :porter, 74, 2, 1),
  ])

  _ = shift.toggle_gate() catch _ { panic("the car starts at rest in the lobby") }
  for _ in 0..1000 { _ = shift.tick(0) }
  shift
}
