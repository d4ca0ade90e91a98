// The operator's controls and instruments.
import icons { Icon }
import ../buttons { Button }
import ../game
import ../rules/car { Car }
import ../rules/hoist { balanced_kg, rated_kg }
import ../rules/lever { Way }
import ./gauge { Gauge }
import ./quadrant { Quadrant }

pub view Controls() {
  <section class="controls" aria-label="Controls">
    <Gauge shift={game.shift} chalk_mm={game.chalk_mm}/>
    <Quadrant setting={game.lever.setting()}/>
    <div class="switches">
      <Button
        class="gate-button"
        class.primary={game.shift.car.gate_refusal() is none}
        on.press={game.toggle_gate()}
      >
        {gate_label(game.shift.car)}
      </Button>
      <div class="inches"><InchButton way={:up}/><InchButton way={:down}/></div>
      <Dials car={game.shift.car}/>
    </div>
  </section>
}

// A press counts as it goes down, as a key's does, so the end of a long one mustn't count again.
// A click with no count comes from Enter or a screen reader, and a held Enter would repeat it.
view InchButton(way: Way) {
  <button
    class="inch"
    class.unfinished={game.shift.car.inch?.way == way}
    on.pointerdown={if event.button == 0 { game.inch(way) }}
    on.click={if event.click_count == 0 { game.inch(way) }}
    on.keydown={if event.repeat and event.key == "Enter" { event.prevent_default() }}
  >
    <Icon name={if way == :up { icons.chevron_up } else { icons.chevron_down }}/>"Inch {way.name}"
  </button>
}

view Dials(car: Car) {
  live celsius = car.machine.brake_celsius()

  <dl class="dials">
    <Dial
      name="Load"
      reading="{car.load} kg"
      percent={car.load * 100 / rated_kg}
      is_high={car.load > 400}
    >
      <i class="balance" style.left="{balanced_kg * 100 / rated_kg}%"></i>
    </Dial>
    <Dial
      name="Brake"
      reading="{@celsius} °C"
      percent={car.machine.heat * 100 / hoist.hottest}
      is_high={@celsius > 90}
    />
    <div>
      <dt>"Motor"</dt>
      <dd class="motor" class.cut={not car.is_gate_shut()}>{motor_state(car)}</dd>
    </div>
  </dl>
}

view Dial(name: Str, reading: Str, percent: Int, is_high: Bool, children: view() = view() {}) {
  <div>
    <dt>{name}</dt>
    <dd>
      {reading}
      <span class="bar" class.high={is_high}><i style.width="{percent}%"></i>children()</span>
    </dd>
  </div>
}

fn gate_label(car: Car) -> Str {
  if not car.wants_gate_open { return "Open the gate" }
  if car.inch is none { "Shut the gate" } else { "Keep it shut" }
}

fn motor_state(car: Car) -> Str {
  if not car.is_gate_shut() { return "Cut out" }
  if car.drive == 0 { "Off" } else if car.drive > 0 { "Up" } else { "Down" }
}
