// The gate's button, the inches and the lever, as they reach the car.
part of shift

pub fn Shift.toggle_gate(edit self) -> List<Cue> {
  claim succeeds == (old @car.wants_gate_open or may_unlock(old @car))
  claim succeeds == (@car.wants_gate_open != old @car.wants_gate_open)

  if @car.wants_gate_open { @car.shut_gate() } else { @car.open_gate() }
  [:rattle]
}

// The gate rattles if the inch has to shut it.
pub fn Shift.start_inch(edit self, way: Way, pull: Pull) -> List<Cue> {
  claim takes_press(old @car, @car, way, pull)

  has_started = @car.start_inch(way, pull)
  if has_started and @car.wants_gate_open { [:rattle] } else { [] }
}
