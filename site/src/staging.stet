// How a test of the page chooses a shift's guests, such as a crowd that's rare in play.
import ./rules/guests { Guest }
import ./rules/rota { Job }
import ./rules/shift { Shift }

pub port GuestList {
  chosen() pure -> List<Guest>?
}

// The page itself provides this, so every shift that a player works has its job's own guests.
pub data AsBooked {}

pub AsBooked is GuestList {
  fn chosen(self) -> List<Guest>? { none }
}

pub fn shift_for(job: Job) -> Shift {
  if GuestList.chosen() is some(list) { Shift.staged(job, list) } else { Shift(job) }
}
