// The guests, and the badge over each one's head. A CSS transition does the walking.
import ../rules/guests { Guest }
import ../rules/shaft
import ../rules/shift { Shift }
import ../words
import ./figures { Figure }
import ./lineup { Point, Spot, Stand, badge_height, badge_width, line_up }
import ./scene { y_of }

const down_the_hall = 520.0
const middle_of_car = 110.0

// The riders' spots, and those on each landing, by the guest's name.
pub fn spots_of(shift: Shift) -> Map<Text, Spot> {
  var spots = line_up(shift.riders(), lineup.car_room)
  for floor in 1..=shaft.top_floor {
    spots.append(line_up(shift.queue_at(floor), lineup.landing_room))
  }

  Map.of(spots, spot => (spot.stand.guest.name, spot))
}

// Where something at this distance from the sill is drawn. The car is to the left.
fn x_of(distance: F64, guest: Guest) -> F64 {
  (if guest.place == :aboard { -distance } else { distance }).round_to(1)
}

fn standing_mm(guest: Guest, shift: Shift) -> Int {
  match guest.place {
    :expected | :waiting | :took_stairs => shaft.landing_mm(guest.from)
    :aboard => shift.car.height_mm()
    :delivered => shaft.landing_mm(guest.to)
  }
}

// Puts its children where a guest is standing. A guest with no spot fades out of sight.
view Placed(guest: Guest, spot: read Spot?, shift: Shift, children: view()) {
  live middle = spot?.stand.middle
    else if guest.place == :aboard { middle_of_car } else { down_the_hall }

  <g data-guest={guest.name} transform="translate(0 {y_of(standing_mm(guest, shift))})">
    <g
      class="placed {guest.place.name}"
      class.unseen={spot is none}
      class.walking={shift.crossing()?.guest.name == guest.name}
      style.translate="{x_of(@middle, guest)}px"
    >
      children()
    </g>
  </g>
}

// A guest who has been delivered is drawn until the next stop, which gives them time to walk off.
// The bulkiest are drawn first, so that nobody is hidden by another's things.
fn back_to_front(shift: Shift) -> List<Guest> {
  marks = shift.book.approaches.last()?.marks else []
  shift.guests
    .filter(guest => {
      guest.place != :delivered or marks.any(mark => mark.crossing.guest.name == guest.name)
    })
    .sorted_by(guest => lineup.reach(guest.kind))
    .reversed()
}

pub view Crowd(shift: Shift, spots: Map<Text, Spot>) {
  for guest in back_to_front(shift) {
    spot: read Spot? = spots.get(guest.name)
    <Placed guest={guest} spot={spot} shift={shift}>
      <g class="sized" style.scale={spot?.stand.size else 1.0}>
        <g class="facing">
          <Figure
            kind={guest.kind}
            name={guest.name}
            tea_percent={guest.tea_percent()}
            sleep={guest.sleep}
          />
        </g>
      </g>
    </Placed>
  }
}

// These are drawn apart from the figures, so that neither the gate nor a neighbor hides one.
pub view Badges(shift: Shift, spots: Map<Text, Spot>) {
  if shift.crossing() is some(crossing) {
    <g key={crossing.guest.name} transform="translate(20 {y_of(shift.car.height_mm()) - 70.0})">
      <text class="coin">"+{words.money(crossing.tip.cents())}"</text>
    </g>
  }
  for guest in shift.guests {
    spot = spots.get(guest.name) else continue
    <Placed guest={guest} spot={spot} shift={shift}>
      <Badge spot={spot} mood={mood_of(guest, shift)} seconds={shift.seconds_left(guest)}/>
    </Placed>
  }
}

pub fn mood_of(guest: Guest, shift: Shift) -> Text {
  is_asked = guest.next_stop() == shift.car.floor() and shift.car.gate_refusal() is none
  if is_asked { shift.verdict_of(guest).name } else { "idle" }
}

const patience_width = badge_width - 4.0

// A point of a spot as it's drawn, from where its guest is standing.
fn drawn(point: Point, stand: Stand) -> Text {
  "{x_of(point.x - stand.middle, stand.guest)} {-point.y.round_to(1)}"
}

view Badge(spot: Spot, mood: Str, seconds: Int) {
  live guest = spot.stand.guest
  live string = spot.string.map(point => drawn(point, spot.stand)).join(" ")
  live patience = patience_width * F64(seconds) / F64(@guest.kind.patience)

  <g class="tag" data-mood={mood}>
    <polyline class="string shadow" points={@string}/>
    <polyline class="string" points={@string}/>
    <circle class="knot" r="4.5" transform="translate({drawn(spot.stand.head_top(), spot.stand)})"/>
    <g transform="translate({drawn(spot.badge, spot.stand)})">
      <rect
        class="card"
        x={-badge_width / 2.0}
        y={-badge_height}
        width={badge_width}
        height={badge_height}
        rx="6"
      />
      <text class="tolerance" y="-42">
        "±{@guest.kind.tolerance_mm}"<tspan x="-12" y="-26">" mm"</tspan>
      </text>
      <circle cx="14.5" cy="-29.5" r="10.5"/>
      <text class="bound-for" x="14.5" y="-24">{shaft.sign(@guest.to)}</text>
      <g transform="translate({-patience_width / 2.0} -18)">
        <rect width={patience_width} height="16" rx="4"/>
        <rect class="patience" width={@patience.round_to(1)} height="16" rx="4"/>
      </g>
      <text class="time-left" y="-4.5">{words.minutes(seconds)}</text>
    </g>
  </g>
}
