// Where each guest stands, and the badge over their head. A CSS transition does the walking.
import ../rules/guests { Guest }
import ../rules/shaft
import ../rules/shift { Shift }
import ../words
import ./figures { Figure, footprint }
import ./scene { y_of }

// Riders stand between the operator and the gate, and squeeze up if they have to.
const car_front = -8.0
const car_room = 204.0
const queue_front = 22.0
const queue_room = 330.0
const down_the_hall = 520.0

// `turn` counts from the sill.
data Spot { x: F64, turn: Int }

fn spot_of(guest: Guest, everyone: [Guest]) -> Spot {
  match guest.place {
    :aboard => {
      spot = spot_in_line(guest, everyone.filter(other => other.place == :aboard), car_room)
      Spot { ..spot, x: car_front - spot.x }
    }
    :waiting => {
      queue = everyone.filter(other => other.place == :waiting and other.from == guest.from)
      spot = spot_in_line(guest, queue, queue_room)
      Spot { ..spot, x: queue_front + spot.x }
    }
    :expected | :delivered | :took_stairs => Spot { x: down_the_hall, turn: 0 }
  }
}

// A line that's too long for its room overlaps, but nobody sticks out of either end.
fn spot_in_line(guest: Guest, line: [Guest], room: F64) -> Spot {
  turn = line.find(guest) else panic("a guest is missing from their own line")
  own = footprint(guest.kind)
  ahead = line[..turn].sum(other => footprint(other.kind))
  length = line.sum(other => footprint(other.kind))
  squeeze = if length > room { (room - own) / (length - own) } else { 1.0 }
  Spot { x: ahead * squeeze + own / 2.0, turn }
}

fn standing_mm(guest: Guest, shift: Shift) -> Int {
  match guest.place {
    :expected | :waiting | :took_stairs => shaft.landing_mm(guest.from)
    :aboard => shift.car.height_mm()
    :delivered => shaft.landing_mm(guest.to)
  }
}

// Puts its children where a guest is standing.
view Placed(guest: Guest, shift: Shift, children: view()) {
  <g transform="translate(0 {y_of(standing_mm(guest, shift))})">
    <g
      class="placed {guest.place.name}"
      class.walking={shift.crossing()?.guest.name == guest.name}
      style.translate="{spot_of(guest, shift.guests).x}px"
    >
      children()
    </g>
  </g>
}

pub view Crowd(shift: Shift) {
  for guest in shift.guests {
    <Placed guest={guest} shift={shift}>
      <g class="facing">
        <Figure
          kind={guest.kind}
          name={guest.name}
          tea_percent={guest.tea_percent()}
          sleep={guest.sleep}
        />
      </g>
    </Placed>
  }
}

// These are drawn apart from the figures, so that neither the gate nor a neighbor hides one.
pub view Badges(shift: Shift) {
  for guest in shift.guests {
    if guest.next_stop() is none { continue }
    <Placed guest={guest} shift={shift}><Badge guest={guest} shift={shift}/></Placed>
  }
  if shift.crossing() is some(crossing) {
    <g key={crossing.guest.name} transform="translate(20 {y_of(shift.car.height_mm()) - 130.0})">
      <text class="coin">"+{words.money(crossing.tip.cents())}"</text>
    </g>
  }
}

const badge_width = 98
const badge_height = 26

// Where a badge is, from its guest's head. Each guest in a line has a row of their own, and the
// badges lean away from the sill, so that none covers another's tolerance.
fn badge_offset(guest: Guest, everyone: [Guest]) -> (Int, Int) {
  (if guest.place == :aboard { -22 } else { 22 }, -18 - 29 * spot_of(guest, everyone).turn)
}

view Badge(guest: Guest, shift: Shift) {
  live is_asked = guest.next_stop() == shift.car.floor() and shift.car.gate_refusal() is none
  live mood = if @is_asked { shift.verdict_of(guest).name } else { "idle" }
  live offset = badge_offset(guest, shift.guests)

  <g transform="translate(0 -180)">
    <g class="tag" data-mood={@mood}>
      <g transform="translate({@offset.0} {@offset.1})">
        <path d="M {-6 - @offset.0} 12 l 6 8 l 6 -8 Z"/>
        <rect
          x={-badge_width / 2}
          y={-badge_height / 2}
          width={badge_width}
          height={badge_height}
          rx="13"
        />
        <circle cx="36" r="11"/>
        <text class="tolerance" x="-11" y="5">"±{guest.kind.tolerance_mm} mm"</text>
        <text class="bound-for" x="36" y="5">{shaft.sign(guest.to)}</text>
      </g>
    </g>
  </g>
}
