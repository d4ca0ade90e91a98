fn Lever.hold(edit self, pull: Pull, ms: Int) -> Drive {
  for _ in 0..ms / tick_ms { @tick(pull) }
  @setting()
}

test "a held key eases the lever out, and it springs back when the key is let go" {
  var lever = Lever()
  expect lever.hold(:easing(:down, false), 4) == -10
  expect lever.hold(:easing(:down, false), 400) == -50
  expect lever.hold(:easing(:down, false), 2000) == -100
  expect lever.hold(:off, 4) == 0
}

test "going slowly brings the lever back to a crawl" {
  var lever = Lever()
  expect lever.hold(:easing(:up, false), 2000) == 100
  expect lever.hold(:easing(:up, true), 2000) == 32
}

test "a pointer sets the lever directly, except near the middle" {
  var lever = Lever()
  expect lever.hold(:at(-64), 4) == -64
  expect lever.hold(:at(7), 4) == 0
}
