// The shift's clock, the guests' calls, and how each guest goes forward from there.
part of shift

// While nobody needs the car, the clock hurries on to the next call.
const idle_speedup = 20

// The clock never stands still, and never hurries while a guest's tip for speed is running down.
spec fn clock_keeps_time(before: Shift, after: Shift) -> Bool {
  passed_ms = after.clock_ms - before.clock_ms
  is_needed = any guest in before.guests { guest.place is :waiting | :aboard }
  if is_needed { passed_ms == tick_ms } else { passed_ms >= tick_ms }
}

// Each guest rings as soon as the clock reaches their time, unless three have taken the stairs.
spec fn guests_ring_on_time(before: Shift, after: Shift) -> Bool {
  after.guests.size >= before.guests.size and every i, guest in before.guests {
    if guest.place == :expected {
      (after.guests[i].place == :expected)
        == (after.clock_ms < guest.calls_at_ms or stairs_taken(before.guests) >= 3)
    }
  }
}

// So no call is ever overdue, until the calls stop.
spec fn no_call_is_overdue(guests: [Guest], clock_ms: Int) -> Bool {
  stairs_taken(guests) >= 3 or every guest in guests {
    if guest.place == :expected { clock_ms <= guest.calls_at_ms }
  }
}

// Only a Full house that's drawing its guests gains any, and they have yet to ring.
spec fn only_full_house_gains_guests(before: Shift, after: Shift) -> Bool {
  (was, now) = (before.guests.size, after.guests.size)
  is_drawing = after.job is :full_house(_) and not after.is_staged
  (now == was or (is_drawing and now > was))
    and every i in was..now { after.guests[i].place == :expected }
}

// The number alone settles who each guest is and when they call, and the calls never run out.
spec fn are_drawn_from(number: ShiftNumber, guests: [Guest]) -> Bool {
  guests.last()?.place == :expected and every i, guest in guests {
    last_call_ms = if i == 0 { 0 } else { guests[i - 1].calls_at_ms }
    is_same_person(bookings.draw(number, i, last_call_ms), guest)
  }
}

// A guest keeps their name, tolerance, weight and journey, and nothing gives back their tea or
// their sleep. They go from expected to waiting to aboard to delivered, and can't skip the ride.
// Only one who is waiting can take the stairs, and they never return.
spec fn goes_forward(before: Guest, after: Guest) -> Bool {
  is_onward = match before.place {
    // They may ring and walk through an open gate in the same tick.
    :expected => after.place is :expected | :waiting | :aboard
    :waiting => after.place is :waiting | :aboard | :took_stairs
    :aboard => after.place is :aboard | :delivered
    :delivered | :took_stairs => after.place == before.place
  }

  is_same_person(before, after)
    and is_onward
    and after.tea <= before.tea
    and after.sleep <= before.sleep
}

spec fn all_go_forward(before: [Guest], after: [Guest]) -> Bool {
  after.size >= before.size and every i, guest in before { goes_forward(guest, after[i]) }
}

spec fn is_same_person(before: Guest, after: Guest) -> Bool {
  after == Guest { ..before, place: after.place, tea: after.tea, sleep: after.sleep }
}

fn Shift.is_idle(self) -> Bool { @guests.all(guest => guest.next_stop() is none) }

// Those aboard feel the jolt, and those whose time has come ring. Returns true if anyone rang.
fn pass_time(edit guests: List<Guest>, clock_ms: Int, jolt: Jolt?, may_ring: Bool) -> Bool {
  claim guests.size == old guests.size and all_go_forward(old guests, guests)
  claim guests.sum(weight_aboard) == (old guests).sum(weight_aboard)
  claim guests.sum(crossings_made) == (old guests).sum(crossings_made)
  claim guests.sum(most_so_far) == (old guests).sum(most_so_far)
  claim stairs_taken(guests) == stairs_taken(old guests)
  claim nobody_crossed(old guests, guests)
  claim every i, guest in guests {
    if guest.place == :took_stairs { guest == (old guests)[i] }
  }

  claim every i, guest in old guests {
    if guest.place == :expected {
      (guests[i].place == :expected) == (clock_ms < guest.calls_at_ms or not may_ring)
    }
  }

  var has_rung = false
  for edit guest in guests {
    if jolt is some(felt) { guest.feel(felt) }
    if may_ring and guest.place == :expected and guest.calls_at_ms <= clock_ms {
      guest.place = :waiting
      has_rung = true
    }
  }

  has_rung
}

// Draws another guest once the last on the list has rung.
fn draw_next(edit guests: List<Guest>, number: ShiftNumber) {
  if guests.last() is some(last) and last.place != :expected {
    guests.push(bookings.draw(number, guests.size, last.calls_at_ms))
  }
}
