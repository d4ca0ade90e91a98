// The game's state, and the loop that moves it on.
import ./hands
import ./rules/hoist { tick_ms }
import ./rules/lever { Lever }
import ./rules/rota { Duty }

// A longer gap between frames counts as this long, so the car doesn't leap after a stall.
const longest_frame_ms = 100.0

pub var duty = Duty.breakfast
pub var shift = Duty.breakfast.begin()
pub var handle = Lever()

// Where the car would stop, in a shift that shows it.
pub live chalk_mm: Int? = if @duty.has_chalk_mark() and @shift.car.machine.speed != 0 {
  @shift.car.resting_mm()
} else {
  none
}

pub fn toggle_gate() {
  @shift.toggle_gate() catch _ { return }
}

task run_shift {
  var last_frame = await Window.next_frame(), owed_ms = 0.0
  loop {
    now = await Window.next_frame()
    owed_ms += min(now - last_frame, longest_frame_ms)
    last_frame = now
    while owed_ms >= F64(tick_ms) {
      owed_ms -= F64(tick_ms)
      tick()
    }
  }
}

fn tick() {
  @handle.tick(hands.hand)
  _ = @shift.tick(@handle.setting())
}
