// The gate's button, the inches and the lever, as they reach the car.
part of shift

// The hoist gets the lever's setting or an inch's if the gate is shut, and no power if it isn't.
spec fn powers_hoist(before: Car, after: Car, setting: Drive) -> Bool {
  after.drive == power_for(before, setting)
    and after.machine == before.machine.after_tick(after.drive, before.load)
}

// While the gate is open, even by a crack, the hoist stays where it is.
spec fn open_gate_holds_hoist(before: Car, after: Car) -> Bool {
  if before.gate > 0 or after.gate > 0 { after.machine.height == before.machine.height }
}

// The gate does as it's asked, once the doorway is clear.
spec fn gate_moves_as_asked(before: Shift, after: Shift) -> Bool {
  (was, now) = (before.car.gate, after.car.gate)
  if is_unlocked(before.car) { return now > was or now == gate_travel_ms }
  if before.doorway_ms <= tick_ms { now < was or now == 0 }
}

pub fn Shift.toggle_gate(edit self) -> List<Cue> {
  claim succeeds == (old @car.wants_gate_open or may_unlock(old @car))
  claim succeeds == (@car.wants_gate_open != old @car.wants_gate_open)

  if @car.wants_gate_open { @car.shut_gate() } else { @car.open_gate() }
  [:rattle]
}

// The gate rattles if the inch has to shut it.
pub fn Shift.start_inch(edit self, way: Way, pull: Pull) -> List<Cue> {
  claim takes_press(old @car, @car, way, pull)

  has_started = @car.start_inch(way, pull)
  if has_started and @car.wants_gate_open { [:rattle] } else { [] }
}

fn noises_of(outcome: Outcome) -> List<Cue> {
  var cues = List<Cue>()
  if outcome.jolt is some(felt) { cues.push(:felt(felt)) }
  if outcome.has_gate_reopened { cues.push(:rattle) }
  cues
}
