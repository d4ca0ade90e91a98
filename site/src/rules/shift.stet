// One shift at the lever: the car, the guests who ring for it, and their crossings of the sill.
import ./bookings { ShiftNumber }
import ./car {
  Car, Jolt, Outcome, gate_travel_ms, carries_out_inch, is_unlocked, keeps_inch, may_unlock,
  power_for, stands_still, takes_press,
}
import ./guests { Guest, Place }
import ./hoist { Drive, rated_kg, tick_ms }
import ./lever { Pull, Way }
import ./logbook { Crossing, Logbook }
import ./rota { Job }
import ./shaft { Floor }
import ./tips

part shift/calls, shift/controls, shift/crossings, shift/entries, shift/questions, shift/stairs

// The player is aboard too.
pub const operator_kg = 64

// Something that can be heard. The rattle is the gate's.
pub type Cue = bell | coin | rattle | felt(Jolt) | took_stairs(Guest)

// Full house draws its guests as it goes, and the last on its list has yet to ring.
pub type Shift {
  pub readonly job: Job,
  // A staged shift has its job's rules, but only the guests that it was given. That's for the tests
  // and the first screen's poster. No shift that a player works is staged.
  pub readonly is_staged: Bool,
  pub readonly car: Car,
  pub readonly guests: List<Guest>,
  pub readonly book: Logbook = Logbook(),
  pub readonly clock_ms: Size = 0,
  pub readonly doorway_ms: Int = 0,
}
  // The load is exactly the sum of everyone and everything aboard.
  claim @car.load == operator_kg + @guests.sum(weight_aboard)
  // The gate never closes on anyone, so the motor is never on while someone is in the doorway.
  claim @doorway_ms <= 0 or @car.gate == gate_travel_ms
  // The logbook never misses the gate's opening or shutting.
  claim @book.has_gate_open() == (@car.gate > 0)
  // The logbook has one entry for each guest who has got in, and another for each who has got out.
  claim @book.crossings().size == @guests.sum(crossings_made)
  // So nobody tips twice: the takings are at most what one perfect ride each would have earned.
  claim 0 <= @book.takings() <= @guests.sum(most_so_far)
  // At each crossing, what was earned and what was lost add up to a perfect crossing's tip.
  claim every crossing in @book.crossings() { adds_up(crossing) }
  // Nobody takes the stairs but in Full house, once their patience has ended.
  claim every guest in @guests {
    if guest.place == :took_stairs {
      @job is :full_house(_) and is_out_of_patience(guest, @clock_ms)
    }
  }
  // No call is ever overdue, until the calls stop.
  claim stairs_taken(@guests) >= 3 or every guest in @guests {
    if guest.place == :expected { @clock_ms <= guest.calls_at_ms }
  }
  claim @car.machine.stop_heat
    == if @job is :full_house(_) { 12 * hoist.heat_per_degree } else { 0 }
  // The number alone settles who each guest is and when they call, and the calls never run out.
  claim if @job is :full_house(number) and not @is_staged {
    are_drawn_from(number, @guests) and @guests.last()?.place == :expected
  }
  claim every method { @job == old @job and @is_staged == old @is_staged }
  // The guests stay who they are, and only go forward.
  claim every method { all_go_forward(old @guests, @guests) }
  // Only a tick moves anyone or enters anything, so a method that's added later can't go around
  // the claims of `tick`.
  claim every pub method except [tick] {
    identical(self, Shift { ..old self, car: @car }) and stands_still(old @car, @car)
  }
  // Only the player asks for the gate or an inch. `tick` says what becomes of them.
  claim every pub method except [toggle_gate, tick] {
    @car.wants_gate_open == old @car.wants_gate_open
  }
  claim every pub method except [start_inch, tick] { keeps_inch(old @car, @car) }

spec fn weight_aboard(guest: Guest) -> Int {
  if guest.place == :aboard { guest.body_kg + guest.kind.luggage_kg } else { 0 }
}

pub fn Shift.new(job: Job) -> Shift {
  claim result.job == job and not result.is_staged
  claim result.guests == job.first_guests().map(guest => Guest { ..guest, place: :expected })

  Shift { ..Shift.staged(job, job.first_guests()), is_staged: false }
}

// Everyone on the list is still to call, and the car stands empty in the lobby.
pub fn Shift.staged(job: Job, list: [Guest]) -> Shift {
  claim result.guests == list.map(guest => Guest { ..guest, place: :expected })

  Shift {
    job,
    is_staged: true,
    car: Car(1, operator_kg, heat: job.starting_heat(), stop_heat: job.stop_heat()),
    guests: list.map(guest => Guest { ..guest, place: :expected }),
  }
}

pub fn Shift.is_over(self) -> Bool {
  // A shift doesn't end by itself with anyone left behind, or still to ring.
  claim result
    == (@doorway_ms <= 0 and every guest in @guests {
      guest.place is :delivered | :took_stairs
        or (guest.place == :expected and stairs_taken(@guests) >= 3)
    })

  claim if result and @job is :full_house(_) and not @is_staged { stairs_taken(@guests) >= 3 }
  claim if result and @job is not :full_house(_) {
    every guest in @guests { guest.place == :delivered }
  }

  @doorway_ms <= 0 and @is_idle() and (@have_calls_stopped() or @count_at(:expected) == 0)
}

pub fn Shift.tick(edit self, setting: Drive) -> List<Cue> {
  // The hoist gets the lever's setting or an inch's if the gate is shut, and no power if it isn't.
  // While the gate is open, even by a crack, the hoist stays where it is.
  claim @car.drive == power_for(old @car, setting)
  claim @car.machine == (old @car.machine).after_tick(@car.drive, old @car.load)
  claim if old @car.gate > 0 or @car.gate > 0 { @car.machine.height == old @car.machine.height }

  // An inch goes on until it has moved the hoist 10 mm, unless the lever or a buffer stops it.
  claim carries_out_inch(old @car, @car, setting)

  // Only Full house gains guests, and they have yet to ring.
  claim @guests.size == old @guests.size
    or (@job is :full_house(_) and not @is_staged and @guests.size > old @guests.size)
  claim every i in old @guests.size..@guests.size { @guests[i].place == :expected }

  // Nobody ever crosses a step that's beyond their tolerance, through a gate that isn't open, or at
  // the wrong floor.
  claim every i, before in old @guests {
    guest = @guests[i]
    if has_crossed(before.place, guest.place) {
      @car.gate == gate_travel_ms
        and @car.step_mm().abs() <= guest.kind.tolerance_mm
        and @car.floor() == if guest.place == :aboard { guest.from } else { guest.to }
    }
  }

  // Nor is anyone who accepts the step left standing at an empty doorway.
  claim @doorway_ms > 0 or not any guest in @guests { should_cross(guest, @car) }

  // Guests cross one at a time. Each has the doorway for all of 1.1 seconds, and nothing else
  // holds it.
  claim every i, before in old @guests {
    guest = @guests[i]
    if has_crossed(before.place, guest.place) {
      old @doorway_ms <= tick_ms and @doorway_ms == 1100 and every j, other in old @guests {
        j == i or not has_crossed(other.place, @guests[j].place)
      }
    }
  }

  claim if nobody_crossed(old @guests, @guests) { @doorway_ms == max(old @doorway_ms - tick_ms, 0) }

  // Nobody gets in while a rider is ready to get out.
  claim if is_rider_ready(old @guests, @car) {
    every i, guest in old @guests { guest.place == :aboard or @guests[i].place != :aboard }
  }

  // Each crossing is entered once, with its own guest, step and tip. Nothing else changes the
  // entries, so the takings never fall.
  claim every i, before in old @guests {
    guest = @guests[i]
    if has_crossed(before.place, guest.place) {
      @book.crossings() == (old @book).crossings() + [entry_for(guest, @car.step_mm(), @clock_ms)]
    }
  }

  claim if nobody_crossed(old @guests, @guests) { @book.crossings() == (old @book).crossings() }
  claim @book.takings() >= (old @book).takings()
  claim logbook.keeps_entries(old @book.approaches, @book.approaches)

  // When the gate opens, the latest approach is one to this floor. Nothing else adds an approach.
  claim if old @car.gate == 0 and @car.gate > 0 {
    @book.approaches.last()?.floor == @car.floor()
  } else {
    @book.approaches.size == old @book.approaches.size
  }

  // The gate does as it's asked, once the doorway is clear.
  claim if is_unlocked(old @car) { @car.gate > old @car.gate or @car.gate == gate_travel_ms }
  claim if not is_unlocked(old @car) and old @doorway_ms <= tick_ms {
    @car.gate < old @car.gate or @car.gate == 0
  }

  // The clock never hurries while a guest's tip for speed is running down.
  claim if any guest in old @guests { guest.place is :waiting | :aboard } {
    @clock_ms == old @clock_ms + tick_ms
  }

  // The clock never stands still, and each guest rings as soon as it reaches their time, unless
  // three have taken the stairs.
  claim @clock_ms >= old @clock_ms + tick_ms
  claim every i, guest in old @guests {
    if guest.place == :expected {
      (@guests[i].place == :expected)
        == (@clock_ms < guest.calls_at_ms or stairs_taken(old @guests) >= 3)
    }
  }

  // In Full house, nobody is left waiting once their patience has ended.
  claim every guest in @guests {
    if guest.place == :waiting and @job is :full_house(_) {
      not is_out_of_patience(guest, @clock_ms)
    }
  }

  // Nobody takes the stairs who could have got in at that instant.
  claim every i, guest in old @guests {
    if guest.place == :waiting and @guests[i].place == :took_stairs {
      @doorway_ms > 0 or not should_cross(guest, @car)
    }
  }

  var cues = List<Cue>()
  may_ring = not @have_calls_stopped()
  @clock_ms += if may_ring and @is_idle() { idle_speedup * tick_ms } else { tick_ms }
  @doorway_ms = max(@doorway_ms - tick_ms, 0)

  Outcome { jolt, has_gate_reopened } = @car.tick(setting, @doorway_ms > 0)
  if jolt is some(felt) { cues.push(:felt(felt)) }
  if pass_time(edit @guests, @clock_ms, jolt, may_ring) { cues.push(:bell) }
  if @job is :full_house(number)
      and not @is_staged
      and @guests.last() is some(last)
      and last.place != :expected {
    @guests.push(bookings.draw(number, @guests.size, last.calls_at_ms))
  }

  @book.watch(@car)
  if @next_to_cross() is some(index) {
    @cross(index)
    cues.push(:coin)
  }

  // This comes after the crossing, so that one who can get in at their last instant does.
  if @job.is_full_house() {
    for guest in give_up(edit @guests, @clock_ms) { cues.push(:took_stairs(guest)) }
  }

  if has_gate_reopened { cues.push(:rattle) }
  cues
}
