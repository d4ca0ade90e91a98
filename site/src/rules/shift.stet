// One shift at the lever: the car, the guests who ring for it, and their crossings of the sill.
//
// Each part in shift/ has one subject's rules, as spec functions, and then the code that keeps
// them. The type and `tick` claim those rules by name, and `before` and `after` are a tick apart.
import ./bookings { ShiftNumber }
import ./car {
  Car, Jolt, Outcome, gate_travel_ms, carries_out_inch, is_unlocked, keeps_inch, may_unlock,
  power_for, stands_still, takes_press,
}
import ./guests { Guest, Place }
import ./hoist { Drive, rated_kg, tick_ms }
import ./lever { Pull, Way }
import ./logbook { Crossing, Logbook }
import ./rota { Job }
import ./shaft { Floor }
import ./tips

part shift/calls, shift/controls, shift/crossings, shift/entries, shift/questions, shift/stairs

// The player is aboard too.
pub const operator_kg = 64

// Something that can be heard. The rattle is the gate's.
pub type Cue = bell | coin | rattle | felt(Jolt) | took_stairs(Guest)

// Full house draws its guests as it goes, and the last on its list has yet to ring.
pub type Shift {
  pub readonly job: Job,
  // A staged shift has its job's rules, but only the guests that it was given. That's for the tests
  // and the first screen's poster. No shift that a player works is staged.
  pub readonly is_staged: Bool,
  pub readonly car: Car,
  pub readonly guests: List<Guest>,
  pub readonly book: Logbook = Logbook(),
  pub readonly clock_ms: Size = 0,
  pub readonly doorway_ms: Int = 0,
}
  // The load is exactly the sum of everyone and everything aboard.
  claim @car.load == operator_kg + @guests.sum(weight_aboard)
  // These are in shift/calls.stet.
  claim no_call_is_overdue(@guests, @clock_ms)
  claim if @job is :full_house(number) and not @is_staged { are_drawn_from(number, @guests) }
  claim every method { all_go_forward(old @guests, @guests) }
  // This is in shift/crossings.stet.
  claim gate_closes_on_nobody(@car, @doorway_ms)
  // This is in shift/stairs.stet.
  claim only_the_impatient_leave(@job, @guests, @clock_ms)
  // These are in shift/entries.stet.
  claim follows_gate(@book, @car)
  claim has_entry_for_each_crossing(@book, @guests)
  claim nobody_tips_twice(@book, @guests)
  claim every crossing in @book.crossings() { adds_up(crossing) }
  // A shift keeps its job, and only in Full house does each stop add 12 °C to the brake.
  claim every method { @job == old @job and @is_staged == old @is_staged }
  claim @car.machine.stop_heat
    == if @job is :full_house(_) { 12 * hoist.heat_per_degree } else { 0 }
  // Only a tick moves anyone or enters anything, so a method that's added later can't go around
  // the claims of `tick`.
  claim every pub method except [tick] {
    identical(self, Shift { ..old self, car: @car }) and stands_still(old @car, @car)
  }
  // Only the player asks for the gate or an inch. `tick` says what becomes of them.
  claim every pub method except [toggle_gate, tick] {
    @car.wants_gate_open == old @car.wants_gate_open
  }
  claim every pub method except [start_inch, tick] { keeps_inch(old @car, @car) }

spec fn weight_aboard(guest: Guest) -> Int {
  if guest.place == :aboard { guest.body_kg + guest.kind.luggage_kg } else { 0 }
}

pub fn Shift.new(job: Job) -> Shift {
  claim result.job == job and not result.is_staged
  claim result.guests == job.first_guests().map(guest => Guest { ..guest, place: :expected })

  Shift { ..Shift.staged(job, job.first_guests()), is_staged: false }
}

// Everyone on the list is still to call, and the car stands empty in the lobby.
pub fn Shift.staged(job: Job, list: [Guest]) -> Shift {
  claim result.guests == list.map(guest => Guest { ..guest, place: :expected })

  Shift {
    job,
    is_staged: true,
    car: Car(1, operator_kg, heat: job.starting_heat(), stop_heat: job.stop_heat()),
    guests: list.map(guest => Guest { ..guest, place: :expected }),
  }
}

pub fn Shift.is_over(self) -> Bool {
  // A shift doesn't end by itself with anyone left behind, or still to ring.
  claim result
    == (@doorway_ms <= 0 and every guest in @guests {
      guest.place is :delivered | :took_stairs
        or (guest.place == :expected and stairs_taken(@guests) >= 3)
    })

  claim if result and @job is :full_house(_) and not @is_staged { stairs_taken(@guests) >= 3 }
  claim if result and @job is not :full_house(_) {
    every guest in @guests { guest.place == :delivered }
  }

  @doorway_ms <= 0 and @is_idle() and (@have_calls_stopped() or @count_at(:expected) == 0)
}

pub fn Shift.tick(edit self, setting: Drive) -> List<Cue> {
  // These are in shift/controls.stet, but the inch's is in car.stet.
  claim powers_hoist(old @car, @car, setting)
  claim open_gate_holds_hoist(old @car, @car)
  claim gate_moves_as_asked(old self, self)
  claim carries_out_inch(old @car, @car, setting)

  // These are in shift/calls.stet.
  claim clock_keeps_time(old self, self)
  claim guests_ring_on_time(old self, self)
  claim only_full_house_gains_guests(old self, self)

  // These are in shift/crossings.stet.
  claim cross_one_at_a_time(old self, self)
  claim nobody_crosses_unwillingly(old self, self)
  claim nobody_willing_is_left(self)
  claim riders_get_out_first(old self, self)

  // These are in shift/stairs.stet.
  claim nobody_outwaits_patience(self)
  claim nobody_leaves_who_could_get_in(old self, self)

  // These are in shift/entries.stet.
  claim enters_each_crossing(old self, self)
  claim keeps_what_was_entered(old @book, @book)
  claim enters_each_approach(old self, self)

  may_ring = not @have_calls_stopped()
  @clock_ms += if may_ring and @is_idle() { idle_speedup * tick_ms } else { tick_ms }
  @doorway_ms = max(@doorway_ms - tick_ms, 0)

  outcome = @car.tick(setting, @doorway_ms > 0)
  var cues = noises_of(outcome)
  if pass_time(edit @guests, @clock_ms, outcome.jolt, may_ring) { cues.push(:bell) }
  if @job is :full_house(number) and not @is_staged { draw_next(edit @guests, number) }

  @book.watch(@car)
  if @next_to_cross() is some(index) {
    @cross(index)
    cues.push(:coin)
  }

  // This comes after the crossing, so that one who can get in at their last instant does.
  if @job.is_full_house() {
    for guest in give_up(edit @guests, @clock_ms) { cues.push(:took_stairs(guest)) }
  }

  cues
}
