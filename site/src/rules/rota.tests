import ./shift { park, serve, wait_until }

// A careful operator, who always goes to the nearest floor where someone can get in or out.
fn work(edit work_shift: Shift) {
  for _ in 0..60 {
    while work_shift.guests.all(guest => guest.next_stop() is none) {
      if work_shift.is_over() { return }
      _ = work_shift.tick(0)
    }

    floors = work_shift.guests
      .filter(guest => work_shift.verdict_of(guest) != :no_room)
      .filter_map(guest => guest.next_stop())

    here = work_shift.car.floor()
    park(edit work_shift, floors.min_by(floor => (floor - here).abs()) else panic("nobody fits"))
    serve(edit work_shift)
  }
}

test "a careful operator can finish each shift with three stars" {
  duty = each(Duty.all)
  var worked = duty.begin()
  work(edit worked)
  expect worked.is_over() and worked.car.load == 64
  expect duty.stars_for(worked.book.cents()) == 3
}

test "every guest has a name of their own, somewhere to go, and fits in the car" (duty: Duty) {
  list = duty.guests()
  expect Set.of(list.map(guest => guest.name)).size == list.size
  expect list.all(guest => guest.from != guest.to and guest.weight_kg() <= 550 - 64)
}

test "breakfast can earn $2.10, and its stars come at 50%, 70% and 88% of that" {
  expect Duty.breakfast.most_cents() == 3 * (10 + 10 + 5 + 20 + 25)
  stars = [0, 104, 105, 146, 147, 184, 185].map(cents => Duty.breakfast.stars_for(cents))
  expect stars == [0, 0, 1, 1, 2, 2, 3]
}

test "in Breakfast, Mr. Dash is still waiting ten minutes after he rang" {
  var breakfast = Duty.breakfast.begin()
  wait_until(edit breakfast, 675_000)
  expect breakfast.guests[3].name == "Mr. Dash" and breakfast.count_at(:waiting) == 5
}
