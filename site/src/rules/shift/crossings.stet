// Who crosses the sill, and when.
part of shift

// One guest is in the doorway at a time, for this long.
pub const crossing_ms = 1100

// What a guest who wants to cross at this floor makes of the car.
pub type Verdict = willing | too_high | too_low | no_room

// Guests cross one at a time. Each has the doorway for all of 1.1 seconds, and nothing else holds
// it.
spec fn cross_one_at_a_time(before: Shift, after: Shift) -> Bool {
  index = crosser(before.guests, after.guests)
    else return after.doorway_ms == max(before.doorway_ms - tick_ms, 0)

  before.doorway_ms <= tick_ms and after.doorway_ms == 1100 and every i, other in before.guests {
    i == index or not has_crossed(other.place, after.guests[i].place)
  }
}

// Nobody ever crosses a step that's beyond their tolerance, through a gate that isn't open, or at
// the wrong floor.
spec fn nobody_crosses_unwillingly(before: Shift, after: Shift) -> Bool {
  index = crosser(before.guests, after.guests) else return true
  guest = after.guests[index]
  after.car.gate == gate_travel_ms
    and after.car.step_mm().abs() <= guest.kind.tolerance_mm
    and after.car.floor() == if guest.place == :aboard { guest.from } else { guest.to }
}

// Nor is anyone who accepts the step left standing at an empty doorway.
spec fn nobody_willing_is_left(shift: Shift) -> Bool {
  shift.doorway_ms > 0 or not any guest in shift.guests { should_cross(guest, shift.car) }
}

// Nobody gets in while a rider is ready to get out.
spec fn riders_get_out_first(before: Shift, after: Shift) -> Bool {
  if is_rider_ready(before.guests, after.car) {
    after.guests.size >= before.guests.size and every i, guest in before.guests {
      guest.place == :aboard or after.guests[i].place != :aboard
    }
  }
}

// The gate never closes on anyone, so the motor is never on while someone is in the doorway.
spec fn gate_closes_on_nobody(car: Car, doorway_ms: Int) -> Bool {
  doorway_ms <= 0 or car.gate == gate_travel_ms
}

// The position of the guest who has just crossed, if anyone has. There's never a second.
spec fn crosser(before: [Guest], after: [Guest]) -> Int? {
  opaque

  claim if after.size >= before.size { (result is none) == nobody_crossed(before, after) }
  claim if result is some(i) {
    0 <= i < min(before.size, after.size) and has_crossed(before[i].place, after[i].place)
  }

  range_list(0, min(before.size, after.size))
    .find_where(i => has_crossed(before[i].place, after[i].place))
}

// A guest crosses the sill by getting in or by getting out.
spec fn has_crossed(before: Place, after: Place) -> Bool {
  before != after and after is :aboard | :delivered
}

spec fn nobody_crossed(before: [Guest], after: [Guest]) -> Bool {
  after.size >= before.size
    and every i, guest in before { not has_crossed(guest.place, after[i].place) }
}

// Whether a guest at this place should cross now, if it's their turn.
spec fn should_cross(guest: Guest, car: Car) -> Bool {
  is_leaving = guest.place == :aboard and guest.to == car.floor()
  is_boarding = guest.place == :waiting
    and guest.from == car.floor()
    and car.load + guest.body_kg + guest.kind.luggage_kg <= 550

  car.gate == gate_travel_ms
    and (is_leaving or is_boarding)
    and car.step_mm().abs() <= guest.kind.tolerance_mm
}

spec fn is_rider_ready(guests: [Guest], car: Car) -> Bool {
  any guest in guests { guest.place == :aboard and should_cross(guest, car) }
}

pub fn Shift.verdict_of(self, guest: Guest) -> Verdict { @verdict_at(guest, @car.step_mm()) }

pub fn Shift.verdict_at(self, guest: Guest, step: Int) -> Verdict {
  // This colors the guest's badge, and tells the player which way to go.
  spec fits =
    guest.place != :waiting or @car.load + guest.body_kg + guest.kind.luggage_kg <= rated_kg
  claim (result == :willing) == (fits and step.abs() <= guest.kind.tolerance_mm)
  claim (result == :too_high) == (fits and step > guest.kind.tolerance_mm)
  claim (result == :too_low) == (fits and step < -guest.kind.tolerance_mm)

  if guest.place == :waiting and @car.load + guest.weight_kg() > rated_kg { return :no_room }
  if guest.accepts(step) { :willing } else if step > 0 { :too_high } else { :too_low }
}

// The guest whose turn it is to cross, if there is one.
fn Shift.next_to_cross(self) -> Size? {
  claim (result is none)
    == (@doorway_ms > 0 or not any guest in @guests { should_cross(guest, @car) })
  claim if result is some(index) { index < @guests.size and should_cross(@guests[index], @car) }
  claim if result is some(index) and is_rider_ready(@guests, @car) {
    @guests[index].place == :aboard
  }

  if @doorway_ms > 0 or not @car.is_gate_open() { return none }
  @first_to_cross(@car.step_mm())
}

// Who would cross first at this floor, given this step. Those who are getting out go first.
pub fn Shift.first_to_cross(self, step: Int) -> Size? {
  @first_willing(:aboard, step) else @first_willing(:waiting, step)
}

fn Shift.first_willing(self, place: Place, step: Int) -> Size? {
  @guests.find_where(guest => {
    guest.place == place
      and guest.next_stop() == @car.floor()
      and @verdict_at(guest, step) == :willing
  })
}

fn Shift.cross(edit self, index: Size) {
  proved require index < @guests.size and should_cross(@guests[index], @car)
  proved require @book.approaches.size > 0
  claim every i, guest in old @guests { i == index or @guests[i] == guest }
  claim has_crossed((old @guests)[index].place, @guests[index].place)
  claim @book.crossings()
    == (old @book).crossings() + [entry_for(@guests[index], @car.step_mm(), @clock_ms)]
  claim @book.takings() > (old @book).takings()
  claim @doorway_ms == crossing_ms
  claim @car.step_mm() == (old @car).step_mm() and @car.floor() == (old @car).floor()

  step_mm = @car.step_mm()
  edit guest = @guests[index]
  tip = if guest.place == :waiting {
    guest.place = :aboard
    @car.set_load(@car.load + guest.weight_kg())
    tips.for_boarding(guest, step_mm)
  } else {
    guest.place = :delivered
    @car.set_load(@car.load - guest.weight_kg())
    tips.for_leaving(guest, step_mm, @clock_ms - guest.calls_at_ms)
  }

  @book.note(Crossing { guest, step_mm, tip })
  @doorway_ms = crossing_ms
}
