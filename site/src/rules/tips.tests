import ./guests { rider }

test "the tip for the step falls from all of a guest's generosity to a fifth" {
  guest = rider(:wheelchair)
  cents = [0, -3, 4, -6, 8].map(step => for_boarding(guest, step).cents())
  expect cents == [30, 30, 26, 16, 6]
}

test "the step counts the same getting out as getting in, and high as low" (
  kind: Kind,
  step_mm: i8,
) {
  guest = rider(kind)
  cents = for_boarding(guest, step_mm).step
  expect for_leaving(guest, step_mm, 0).step == cents
    and for_boarding(guest, -Int(step_mm)).step == cents
}

test "someone in a hurry pays in full for 22 seconds, and nothing after 45" {
  guest = rider(:hurried)
  cents = [0, 22_500, 36_000, 45_000, 999_000].map(ms => for_leaving(guest, 0, ms).speed)
  expect cents == [20, 20, 8, 0, 0]
}

test "care is paid for the tea that's left, and for a sleeper who's still asleep" {
  expect for_leaving(Guest { ..rider(:tea_cart), tea: 600 }, 0, 0).care == 18
  expect for_leaving(Guest { ..rider(:sleepwalker), sleep: 1 }, 0, 0).care == 30
  expect for_leaving(Guest { ..rider(:sleepwalker), sleep: 0 }, 0, 0).care == 0
  expect for_leaving(rider(:stroller), 0, 0).care == 0
}

test "a perfect ride earns exactly the most that a guest can give" (kind: Kind) {
  guest = rider(kind)
  expect for_boarding(guest, 0).cents() + for_leaving(guest, 0, 0).cents() == most_from(kind)
}

test "each part of a tip that's missing is lost to its own cause" {
  cart = Guest { ..rider(:tea_cart), tea: 600 }
  expect lost_from(cart, for_boarding(cart, 18)) == Tip { step: 12 }

  // Her patience is 120 seconds, so 100 leave a third of her 15¢ for speed.
  out = Guest { ..cart, place: :delivered }
  expect lost_from(out, for_leaving(out, 8, 100_000)) == Tip { step: 4, speed: 10, care: 12 }

  woken = Guest { ..rider(:sleepwalker), place: :delivered, sleep: 0 }
  expect lost_from(woken, for_leaving(woken, 0, 0)) == Tip { care: 30 }
}
