// What the page asks of a shift in order to draw it. None of this changes anything.
part of shift

const warning_seconds = 15

pub fn Shift.count_at(self, place: Place) -> Size { @guests.count(guest => guest.place == place) }

pub fn Shift.riders(self) -> List<Guest> { @guests.filter(guest => guest.place == :aboard) }

pub fn Shift.queue_at(self, floor: Floor) -> List<Guest> {
  @guests.filter(guest => guest.place == :waiting and guest.from == floor)
}

// Those who want to get in or out at this floor.
pub fn Shift.guests_for(self, floor: Floor) -> List<Guest> {
  @guests.filter(guest => guest.next_stop() == floor)
}

// The crossing that's under way, if someone is in the doorway.
pub fn Shift.crossing(self) -> Crossing? {
  if @doorway_ms <= 0 { return none }
  approach = try @book.approaches.last()
  approach.marks.last()?.crossing
}

// How much of a guest's patience is left, in seconds that are rounded up.
pub fn Shift.seconds_left(self, guest: Guest) -> Int {
  max(guest.patience_ends_ms() - @clock_ms, 0).ceil_div(1000)
}

// Whether this guest will take the stairs within 15 seconds, unless they get in.
pub fn Shift.is_about_to_leave(self, guest: Guest) -> Bool {
  claim result
    == (@job is :full_house(_)
      and guest.place == :waiting
      and is_out_of_patience(guest, @clock_ms + 15_000))

  @job.is_full_house() and guest.place == :waiting and @seconds_left(guest) <= warning_seconds
}

// Those who have taken the stairs, in the order that they went.
pub fn Shift.stair_takers(self) -> List<Guest> {
  claim is_permutation(result, @guests.filter(guest => guest.place == :took_stairs))

  @guests.filter(guest => guest.place == :took_stairs).sorted_by(guest => guest.patience_ends_ms())
}
