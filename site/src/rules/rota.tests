import ./shift { Shift, park, serve, wait_until }

// A careful operator, who always goes to the nearest floor where someone can get in or out. They
// take `thinking_ms` over each stop before they open the gate.
fn work(edit work_shift: Shift, thinking_ms: Int = 0) {
  for _ in 0..600 {
    while work_shift.guests.all(guest => guest.next_stop() is none) {
      if work_shift.is_over() { return }
      _ = work_shift.tick(0)
    }

    floors = work_shift.guests
      .filter(guest => work_shift.verdict_of(guest) != :no_room)
      .filter_map(guest => guest.next_stop())

    here = work_shift.car.floor()
    park(edit work_shift, floors.min_by(floor => (floor - here).abs()) else panic("nobody fits"))
    wait_until(edit work_shift, work_shift.clock_ms + thinking_ms)
    serve(edit work_shift)
  }
}

test "a careful operator can finish each shift with three stars" {
  duty = each(Duty.all)
  var worked = Shift(:duty(duty))
  work(edit worked)
  expect worked.is_over() and worked.car.load == 64
  expect Job.duty(duty).stars_for(worked.book.cents()) == 3
}

test "every guest has a name of their own, somewhere to go, and fits in the car" (duty: Duty) {
  list = duty.guests()
  expect Set.of(list.map(guest => guest.name)).size == list.size
  expect list.all(guest => guest.from != guest.to and guest.weight_kg() <= 550 - 64)
}

test "breakfast can earn $2.10, and its stars come at 50%, 70% and 88% of that" {
  expect Duty.breakfast.most_cents() == 3 * (10 + 10 + 5 + 20 + 25)
  stars = [0, 104, 105, 146, 147, 184, 185].map(cents => Job.duty(:breakfast).stars_for(cents))
  expect stars == [0, 0, 1, 1, 2, 2, 3]
}

test "in Breakfast, Mr. Dash is still waiting ten minutes after he rang" {
  var breakfast = Shift(:duty(:breakfast))
  wait_until(edit breakfast, 675_000)
  expect breakfast.guests[3].name == "Mr. Dash" and breakfast.count_at(:waiting) == 5
}

test "a careful operator usually lasts 8 to 15 minutes of Full house, and earns three stars" {
  set_time_limit(3m)

  // One who also dawdles for four seconds at every stop should still manage it on most days.
  (thinking_ms, least_days) = each((0, 20), (4000, 11))
  var good_days = 0
  for number in 20270101..=20270120 {
    var worked = Shift(:full_house(number))
    work(edit worked, thinking_ms: thinking_ms)
    expect worked.is_over() and worked.car.load == 64
    stars = Job.full_house(number).stars_for(worked.book.cents())
    if 480_000 <= worked.clock_ms <= 900_000 and stars == 3 { good_days += 1 }
  }

  expect good_days >= least_days
}

// Those who have rung, as they were when they did.
fn callers(worked: Shift) -> List<Guest> {
  worked.guests
    .filter(guest => guest.place != :expected)
    .map(guest => Guest { ..guest, place: :waiting, tea: 0, sleep: 0 })
}

fn left_alone(number: ShiftNumber) -> Shift {
  var idle = Shift(:full_house(number))
  while not idle.is_over() { _ = idle.tick(0) }
  idle
}

test "left alone, number 42 ends with nothing, and has the first guests of a careful run" {
  idle = left_alone(42)
  var careful = Shift(:full_house(42))
  work(edit careful)
  expect idle.book.cents() == 0 and idle.count_at(:took_stairs) == callers(idle).size
  expect 3 <= callers(idle).size < callers(careful).size
  expect callers(idle) == callers(careful)[..callers(idle).size]
  expect not callers(left_alone(43)).any(guest => callers(idle).has(guest))
}

test "the stars of Full house come at $4, $8 and $12" {
  stars = [399, 400, 799, 800, 1199, 1200].map(cents => Job.full_house(42).stars_for(cents))
  expect stars == [0, 1, 1, 2, 2, 3]
}

// Its takings, its clock, and the hoist's height and heat, once a careful operator has finished.
fn ending_of(job: Job) -> (Int, Int, Int, Int) {
  var worked = Shift(job)
  work(edit worked)
  (worked.book.cents(), worked.clock_ms, worked.car.machine.height, worked.car.machine.heat)
}

// The records compare one day's play with another's, so these mustn't drift.
test "a careful operator ends each shift with the same takings, time, height and heat" {
  jobs = Duty.all.map(duty => Job.duty(duty)) + [Job.full_house(42)]
  expect jobs.map(ending_of) == [
    (209, 151_472, 22_409_437, 91_501),
    (289, 169_184, 25_607_303, 159_312),
    (484, 199_316, 56_288, 93_226),
    (554, 199_716, 45_326, 4_376_141),
    (477, 204_560, 33_754, 99_285),
    (1641, 760_776, 9_657_474, 46_338_379),
  ]
}
