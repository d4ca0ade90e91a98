// The two sills under a magnifying glass, with a bar for the tolerance of each guest at this floor.
import ../rules/shaft
import ../rules/shift { Shift }
import ../scale
import ../words

// The bars squeeze up if they'd otherwise run into the scale's figures.
const bar_spacing = 17.0
const bars_width = 85.0

fn y_of(step_mm: Int) -> F64 {
  (scale.share(step_mm, shaft.story_mm / 2) * -140.0).round_to(1)
}

// `chalk_mm` is the height at which the car would stop, if the player is to be shown it.
pub view Gauge(shift: Shift, chalk_mm: Int?) {
  live floor = shift.car.floor()
  live step = shift.car.step_mm()
  live guests = shift.guests_for(@floor)
  live spacing = min(bar_spacing, bars_width / F64(max(@guests.size, 1)))
  live refusals = @guests.count(guest => not guest.accepts(@step))

  <div class="gauge" class.good={@guests.size > 0 and @refusals == 0}>
    <p>
      <small>{words.floor_title(@floor)}</small><strong class="step">{words.step(@step)}</strong>
    </p>
    <svg viewBox="0 -150 190 300" role="img" aria-label="The car's sill beside the landing's">
      <rect class="landing" x="70" width="400" height="400"/>
      <g class="car-sill" transform="translate(0 {y_of(@step)})">
        <rect class="car" x="-300" width="368" height="400"/>
        <rect class="edge" x="-300" width="368" height="4"/>
      </g>
      <rect class="edge" x="70" width="400" height="4"/>
      for mm in [1000, 100, 30, 10, -10, -30, -100, -1000] {
        <path class="tick" d="M 70 {y_of(mm)} H 150"/>
        <text x="186" y={y_of(mm) + 4.0}>
          {if mm.abs() == 1000 { "1 m" } else { "{mm.abs()}" }}
        </text>
      }
      for i, guest in @guests {
        top = y_of(guest.kind.tolerance_mm)
        <rect
          class="tolerance"
          class.accepted={guest.accepts(@step)}
          x={74.0 + F64(i) * @spacing}
          y={top}
          width={@spacing * 13.0 / bar_spacing}
          height={top * -2.0}
          rx="3"
        />
      }
      <path class="needle" d="M 68 {y_of(@step)} H 150"/>
      if chalk_mm is some(height) and shaft.nearest_floor(height) == @floor {
        <path class="chalk" d="M -300 {y_of(height - shaft.landing_mm(@floor))} H 150"/>
      }
    </svg>
  </div>
}
