// In Full house, guests who are left waiting take the stairs.
part of shift

// In Full house, nobody else rings once this many have taken the stairs.
pub const stairs_to_stop_calls = 3

// Nobody takes the stairs but in Full house, once their patience has ended.
spec fn only_the_impatient_leave(job: Job, guests: [Guest], clock_ms: Int) -> Bool {
  every guest in guests {
    if guest.place == :took_stairs {
      job is :full_house(_) and is_out_of_patience(guest, clock_ms)
    }
  }
}

// In Full house, nobody is left waiting once their patience has ended.
spec fn nobody_outwaits_patience(shift: Shift) -> Bool {
  every guest in shift.guests {
    if guest.place == :waiting and shift.job is :full_house(_) {
      not is_out_of_patience(guest, shift.clock_ms)
    }
  }
}

// Nobody takes the stairs who could have got in at that instant.
spec fn nobody_leaves_who_could_get_in(before: Shift, after: Shift) -> Bool {
  after.guests.size >= before.guests.size and every i, guest in before.guests {
    if guest.place == :waiting and after.guests[i].place == :took_stairs {
      after.doorway_ms > 0 or not should_cross(guest, after.car)
    }
  }
}

spec fn is_out_of_patience(guest: Guest, clock_ms: Int) -> Bool {
  clock_ms - guest.calls_at_ms >= guest.kind.patience * 1000
}

spec fn stairs_taken(guests: [Guest]) -> Int { guests.count(guest => guest.place == :took_stairs) }

pub fn Shift.have_calls_stopped(self) -> Bool { @count_at(:took_stairs) >= stairs_to_stop_calls }

// Those who are still waiting when their patience ends take the stairs. Returns them.
fn give_up(edit guests: List<Guest>, clock_ms: Int) -> List<Guest> {
  claim guests.size == old guests.size and every i, guest in old guests {
    leaves = guest.place == :waiting and is_out_of_patience(guest, clock_ms)
    guests[i] == if leaves { Guest { ..guest, place: :took_stairs } } else { guest }
  }

  claim stairs_taken(guests) >= stairs_taken(old guests)

  var gone = List<Guest>()
  for edit guest in guests {
    if guest.place == :waiting and guest.patience_ends_ms() <= clock_ms {
      guest.place = :took_stairs
      gone.push(guest)
    }
  }

  gone
}
