// The parts of the scene that move: the wheel, the cables, the counterweight and the car.
import ../rules/car { Car, gate_travel_ms }
import ../rules/hoist { Drive, Hoist }
import ../rules/shaft
import ./scene { y_of }

const car_middle = -133.0
const counterweight_middle = -289.0
const wheel_radius = (car_middle - counterweight_middle) / 2.0
const wheel_y = y_of(shaft.wheel_mm)

pub view Winding(machine: Hoist, car_mm: Int) {
  live wound = F64(machine.height) / 10_000.0
  live counterweight_y = y_of(shaft.top_landing_mm) + @wound - 190.0

  <path class="cable" d="M {counterweight_middle} {wheel_y} V {@counterweight_y}"/>
  <path class="cable" d="M {car_middle} {wheel_y} V {y_of(car_mm) - 300.0}"/>
  <g transform="translate({counterweight_middle} {@counterweight_y})">
    for i in 0..8 {
      <rect class="iron" x="-15" y={i * 21} width="30" height="19" rx="3"/>
    }
  </g>
  <g transform="translate({car_middle - wheel_radius} {wheel_y})">
    <path
      class="iron"
      d="M -99 100 h 310 v 16 h -310 Z M -50 100 L 0 0 L 50 100 h -16 L 0 34 L -34 100 Z"
    />
    <g class="wheel" transform="rotate({(-@wound / wheel_radius).to_degrees().to_fixed(1)})">
      <circle r={wheel_radius - 4.0}/>
      for angle in [0, 60, 120] { <path d="M -72 0 H 72" transform="rotate({angle})"/> }
    </g>
    <circle class="iron" r="26"/>
    <circle class="ember" r="22" opacity={F64(machine.heat) / F64(hoist.hottest)}/>
  </g>
}

pub view Cabin(car: Car, lever_setting: Drive) {
  <g class="cabin" transform="translate(0 {y_of(car.height_mm())})">
    <path class="sling" d="M -250 -256 L {car_middle} -304 L -16 -256"/>
    <path class="brass" d="M -268 -246 v -12 h 40 v -9 h 50 v -9 h 90 v 9 h 50 v 9 h 38 v 12 Z"/>
    <rect class="mahogany" x="-266" y="-246" width="265" height="246"/>
    for x in [-252, -170, -88] {
      <rect class="inlay" x={x} y="-228" width="73" height="130" rx="3"/>
      <rect class="inlay" x={x} y="-82" width="73" height="68" rx="3"/>
    }
    <circle cx={car_middle} cy="-200" r="130" fill="url(#glow)"/>
    <path class="lamp" d="M -157 -246 a 24 15 0 0 0 48 0 Z"/>
    <path class="brass" d="M -268 -246 h 6 V 0 H -1 v 7 H -268 Z"/>
    <path class="iron" d="M -268 7 H -1 v 10 l -20 10 H -248 l -20 -10 Z"/>
    <Operator lever_setting={lever_setting}/>
  </g>
}

// This is the player, whose arm follows the lever.
view Operator(lever_setting: Drive) {
  live hand_y = -104.0 - F64(lever_setting) * 0.22

  <g class="operator" transform="translate(-233 0)">
    <path class="trousers" d="M -11 -78 h 22 l -1 74 l 9 4 h -29 Z"/>
    <path class="tunic" d="M -15 -124 q 15 -14 30 0 l -2 50 h -26 Z"/>
    <path class="buttons" d="M 8 -120 V -80"/>
    <circle class="face" cy="-146" r="14"/>
    <circle cx="7" cy="-148" r="1.7"/>
    <path class="tunic" d="M -13 -154 l 1 -14 l 23 2 l 1 11 Z"/>
    <path class="handle" d="M 32 0 V -92 L 24 {@hand_y}"/>
    <path class="sleeve" d="M -2 -122 L 4 -100 L 22 {@hand_y}"/>
    <circle class="glove" cx="24" cy={@hand_y} r="5.5"/>
  </g>
}

const gate_bays = 7

// A scissor gate, which folds up against the back of the car.
pub view Gate(car: Car) {
  live open_share = F64(car.gate) / F64(gate_travel_ms)
  live bay = (261.0 - 249.0 * @open_share) / F64(gate_bays)

  <g class="gate" transform="translate(-264 {y_of(car.height_mm())})">
    <path class="lattice" d={lattice(@bay)}/>
    <path class="gate-post" d="M {@bay * F64(gate_bays)} 0 V -246"/>
  </g>
}

fn lattice(bay: F64) -> Text {
  var path = ""
  for i in 0..gate_bays {
    left = bay * F64(i)
    path.add("M {left} 0 V -246 ")
    for top in [-246, -60] { path.add("M {left} {top} l {bay} 60 m 0 -60 l {-bay} 60 ") }
  }

  path
}
