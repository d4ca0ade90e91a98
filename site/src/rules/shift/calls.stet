// The shift's clock, the guests' calls, and how each guest goes forward from there.
part of shift

// While nobody needs the car, the clock hurries on to the next call.
const idle_speedup = 20

spec fn is_same_person(before: Guest, after: Guest) -> Bool {
  after == Guest { ..before, place: after.place, tea: after.tea, sleep: after.sleep }
}

spec fn are_drawn_from(number: ShiftNumber, guests: [Guest]) -> Bool {
  every i, guest in guests {
    last_call_ms = if i == 0 { 0 } else { guests[i - 1].calls_at_ms }
    is_same_person(bookings.draw(number, i, last_call_ms), guest)
  }
}

// A guest keeps their name, tolerance, weight and journey, and nothing gives back their tea or
// their sleep. They go from expected to waiting to aboard to delivered, and can't skip the ride.
// Only one who is waiting can take the stairs, and they never return.
spec fn goes_forward(before: Guest, after: Guest) -> Bool {
  is_onward = match before.place {
    // They may ring and walk through an open gate in the same tick.
    :expected => after.place is :expected | :waiting | :aboard
    :waiting => after.place is :waiting | :aboard | :took_stairs
    :aboard => after.place is :aboard | :delivered
    :delivered | :took_stairs => after.place == before.place
  }

  is_same_person(before, after)
    and is_onward
    and after.tea <= before.tea
    and after.sleep <= before.sleep
}

spec fn all_go_forward(before: [Guest], after: [Guest]) -> Bool {
  after.size >= before.size and every i, guest in before { goes_forward(guest, after[i]) }
}

fn Shift.is_idle(self) -> Bool { @guests.all(guest => guest.next_stop() is none) }

// Those aboard feel the jolt, and those whose time has come ring. Returns true if anyone rang.
fn pass_time(edit guests: List<Guest>, clock_ms: Int, jolt: Jolt?, may_ring: Bool) -> Bool {
  claim guests.size == old guests.size and all_go_forward(old guests, guests)
  claim guests.sum(weight_aboard) == (old guests).sum(weight_aboard)
  claim guests.sum(crossings_made) == (old guests).sum(crossings_made)
  claim guests.sum(most_so_far) == (old guests).sum(most_so_far)
  claim nobody_crossed(old guests, guests)
  claim every i, guest in guests {
    if guest.place == :took_stairs { guest == (old guests)[i] }
  }

  claim every i, guest in old guests {
    if guest.place == :expected {
      (guests[i].place == :expected) == (clock_ms < guest.calls_at_ms or not may_ring)
    }
  }

  var has_rung = false
  for edit guest in guests {
    if jolt is some(felt) { guest.feel(felt) }
    if may_ring and guest.place == :expected and guest.calls_at_ms <= clock_ms {
      guest.place = :waiting
      has_rung = true
    }
  }

  has_rung
}
