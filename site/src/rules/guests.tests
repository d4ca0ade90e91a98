pub fn rider(kind: Kind) -> Guest {
  Guest { name: "Ada", kind, body_kg: 60, from: 1, to: 2, calls_at_ms: 0, place: :aboard }
}

test "a wheelchair takes 8 mm either way, and not 9" {
  guest = rider(:wheelchair)
  expect guest.accepts(8) and guest.accepts(-8)
  expect not guest.accepts(9) and not guest.accepts(-9)
}

test "skids and buffers spill tea, and clunks don't" {
  var guest = rider(:tea_cart)
  guest.feel(:clunk)
  expect guest.tea_percent() == 100
  for _ in 0..100 { guest.feel(:skid) }
  expect guest.tea_percent() == 60
  guest.feel(:bump)
  expect guest.tea_percent() == 10
}

test "a sleepwalker sleeps through skids and two clunks, and wakes at the third" {
  var guest = rider(:sleepwalker)
  for jolt in [Jolt.skid, Jolt.clunk, Jolt.clunk] { guest.feel(jolt) }
  expect guest.sleep == 1
  guest.feel(:clunk)
  expect guest.sleep == 0
}

test "nobody on a landing feels what the car does" (kind: Kind, jolt: Jolt) {
  waiting = Guest { ..rider(kind), place: :waiting }
  var guest = copy waiting
  guest.feel(jolt)
  expect guest == waiting
}
