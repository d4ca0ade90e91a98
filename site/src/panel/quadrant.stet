// The lever in its brass quadrant, which a pointer can drag.
import ../lever_input
import ../rules/hoist { Drive }
import ../rules/lever

// The handle swings about a pivot that's off to the left, and goes this far up or down.
const radius = 240.0
const throw = 118.0
const height = 300.0

fn degrees(setting: Drive) -> F64 { (F64(-setting) / 100.0 * throw / radius).asin().to_degrees() }

fn setting_at(event: PointerEvent) -> Drive {
  above_middle = (0.5 - event.y / event.height) * height
  (above_middle / throw * 100.0).round().to_int_clamped(-100, 100)
}

pub view Quadrant(setting: Drive) {
  <svg
    class="quadrant"
    viewBox="150 {-height / 2.0} 120 {height}"
    role="slider"
    tabindex="0"
    id="lever"
    aria-label="Lever"
    aria-orientation="vertical"
    aria-valuemin="-100"
    aria-valuemax="100"
    aria-valuenow={setting}
    on.pointerdown={if event.button == 0 { lever_input.grab(event.id, setting_at(event)) }}
    on.pointermove={lever_input.drag(event.id, setting_at(event))}
    on.pointerup={lever_input.drop(event.id)}
    on.pointercancel={lever_input.drop(event.id)}
    on.lostpointercapture={if event.target_is_self { lever_input.drop(event.id) }}
  >
    <path class="plate" d="M 150 -146 H 222 A 266 266 0 0 1 222 146 H 150 Z"/>
    <path class="slot" d="M 209 -118 A 240 240 0 0 1 209 118"/>
    for notch in [-100, -66, -lever.crawl, 0, lever.crawl, 66, 100] {
      <path class="notch" d="M 250 0 h 10" transform="rotate({degrees(notch)})"/>
    }
    <text x="157" y="-124">"UP"</text>
    <text class="faint" x="166" y="-32">"SLOW"</text>
    <text class="faint" x="166" y="41">"SLOW"</text>
    <text x="157" y="138">"DOWN"</text>
    <g class="handle" style.rotate="{degrees(setting)}deg">
      <path class="arm" d="M 130 -13 L 236 -9 V 9 L 130 13 Z"/>
      <text class="state" x="166" y="4.5">
        if setting == 0 { "BRAKE" }
      </text>
      <circle class="knob" cx={radius} r="21"/>
      <circle class="shine" cx={radius - 7.0} cy="-7" r="5"/>
    </g>
  </svg>
}
