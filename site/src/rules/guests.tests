// A guest who has yet to ring.
pub fn guest(
  name: Str,
  kind: Kind,
  body_kg: BodyKg,
  from: Floor,
  to: Floor,
  calls_at: Duration = 0s,
) -> Guest {
  Guest { name, kind, body_kg, from, to, calls_at_ms: calls_at.ms() }
}

pub fn rider(kind: Kind) -> Guest { Guest { ..guest("Ada", kind, 60, 1, 2), place: :aboard } }

test "a wheelchair takes 8 mm either way, and not 9" {
  guest = rider(:wheelchair)
  expect guest.accepts(8) and guest.accepts(-8)
  expect not guest.accepts(9) and not guest.accepts(-9)
}

test "skids and buffers spill tea, and clunks don't" {
  var guest = rider(:tea_cart)
  guest.feel(:clunk)
  expect guest.tea_percent() == 100
  for _ in 0..100 { guest.feel(:skid) }
  expect guest.tea_percent() == 60
  guest.feel(:bump)
  expect guest.tea_percent() == 10
}

test "a sleepwalker sleeps through skids and two clunks, and wakes at the third" {
  var guest = rider(:sleepwalker)
  for jolt in [Jolt.skid, Jolt.clunk, Jolt.clunk] { guest.feel(jolt) }
  expect guest.sleep == 1
  guest.feel(:clunk)
  expect guest.sleep == 0
}

test "nobody on a landing feels what the car does" (kind: Kind, jolt: Jolt) {
  waiting = Guest { ..rider(kind), place: :waiting }
  var guest = copy waiting
  guest.feel(jolt)
  expect guest == waiting
}
