// In Full house, guests who are left waiting take the stairs.
part of shift

// In Full house, nobody else rings once this many have taken the stairs.
pub const stairs_to_stop_calls = 3

spec fn is_out_of_patience(guest: Guest, clock_ms: Int) -> Bool {
  clock_ms - guest.calls_at_ms >= guest.kind.patience * 1000
}

spec fn stairs_taken(guests: [Guest]) -> Int { guests.count(guest => guest.place == :took_stairs) }

pub fn Shift.have_calls_stopped(self) -> Bool { @count_at(:took_stairs) >= stairs_to_stop_calls }

// Those who are still waiting when their patience ends take the stairs. Returns them.
fn give_up(edit guests: List<Guest>, clock_ms: Int) -> List<Guest> {
  claim guests.size == old guests.size and every i, guest in old guests {
    leaves = guest.place == :waiting and is_out_of_patience(guest, clock_ms)
    guests[i] == if leaves { Guest { ..guest, place: :took_stairs } } else { guest }
  }

  var gone = List<Guest>()
  for edit guest in guests {
    if guest.place == :waiting and guest.patience_ends_ms() <= clock_ms {
      guest.place = :took_stairs
      gone.push(guest)
    }
  }

  gone
}
