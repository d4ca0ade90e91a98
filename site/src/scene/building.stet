// The parts of the scene that stand still: the sky, the shaft and the landings.
import ../rules/shaft { Floor }
import ./scene { y_of }

const story = F64(shaft.story_mm) / 10.0
const roof = y_of(shaft.top_landing_mm + shaft.story_mm)

// The halls run on well past the edge of any window.
const hall_length = 1500

// Each tower is its left edge, its width and its top.
const towers = [
  (-1180, 150, -160), (-1020, 110, -330), (-900, 140, -90), (-750, 100, -260),
  (-640, 120, -140), (-520, 84, -390), (-436, 110, -220),
]

// The city is far off, so it slides by more slowly than the hotel.
pub view Sky(camera: F64) {
  <defs>
    <linearGradient id="sky" x2="0" y2="1">
      <stop class="sky-high" offset="0.3"/>
      <stop class="sky-low" offset="0.65"/>
    </linearGradient>
    <pattern id="windows" width="22" height="34" patternUnits="userSpaceOnUse">
      <rect class="city-window" x="7" y="12" width="8" height="13"/>
    </pattern>
  </defs>
  <rect x="-1500" y="-1200" width="3000" height="2400" fill="url(#sky)"/>
  <g transform="translate(0 {(camera * 0.13).to_fixed(1)})">
    for i, (x, width, top) in towers key i {
      <path class="city" d="M {x} 900 V {top} h 18 v -26 h {width - 36} v 26 h 18 V 900 Z"/>
      <rect x={x + 8} y={top + 10} width={width - 16} height="1200" fill="url(#windows)"/>
    }
  </g>
}

pub view Building() {
  <defs>
    <pattern id="bricks" width="60" height="40" patternUnits="userSpaceOnUse">
      <path class="mortar" d="M 0 0.5 H 60 M 0 20.5 H 60 M 15 0 V 20 M 45 20 V 40"/>
    </pattern>
    <pattern id="fans" width="48" height="48" patternUnits="userSpaceOnUse">
      <path
        class="wallpaper"
        d="M 0 24 a 24 24 0 0 1 48 0 M -24 48 a 24 24 0 0 1 48 0 a 24 24 0 0 1 48 0 M 24 6 V 24 M 0 30 V 48 M 48 30 V 48"
      />
    </pattern>
    <radialGradient id="glow">
      <stop stop-color="#ffe2a0" stop-opacity="0.55"/>
      <stop offset="1" stop-color="#ffe2a0" stop-opacity="0"/>
    </radialGradient>
  </defs>
  <rect class="earth" x="-1500" y="0" width="3000" height="1500"/>
  <rect class="stone" x="-1500" y="0" width="1180" height="14"/>
  <Shaft/>
  for floor in 1..=shaft.top_floor { <Landing floor={floor}/> }
  <Roof/>
}

view Shaft() {
  live top = roof - 330.0
  live depth = 130.0 - @top

  <path class="stone" d="M -334 150 V {@top} l 30 -34 H -6 l 30 34 V 150 Z"/>
  <rect class="well" x="-310" y={@top} width="310" height={@depth}/>
  <rect fill="url(#bricks)" x="-310" y={@top} width="310" height={@depth}/>
  <path class="rail" d="M -250 130 V {roof} M -16 130 V {roof}"/>
  for x in [-205, -75] {
    <path class="spring" d="M {x} 130 l 22 -8 l -22 -8 l 22 -8 l -22 -8 l 22 -8 h -26"/>
  }
}

view Roof() {
  <g transform="translate(0 {roof})">
    <rect class="stone" x="0" y="-8" width={hall_length} height="34"/>
    <path class="rail" d="M 90 -8 V -80 M 220 -8 V -80 M 350 -8 V -80 M 60 -70 H 380"/>
    <text class="neon" x="220" y="-84">"HOTEL"</text>
  </g>
}

view Landing(floor: Floor) {
  <g class="landing paper-{floor % 4}" transform="translate(0 {y_of(shaft.landing_mm(floor))})">
    <rect class="wall" y={-story} width={hall_length} height={story}/>
    <rect fill="url(#fans)" y={-story} width={hall_length} height={story - 90.0}/>
    <rect class="wainscot" y="-90" width={hall_length} height="90"/>
    <path class="molding" d="M 0 -90 h {hall_length} M 0 -282 h {hall_length}"/>
    for bay in 0..4 {
      <g transform="translate({190 + bay * 330} 0)">
        <Sconce/>
        if floor == 1 { <Palm/> } else { <Door number={floor * 100 + bay + 1}/> }
      </g>
    }
    <rect class="slab" width={hall_length} height="26"/>
    <rect class="carpet" x="26" width={hall_length} height="7"/>
    <rect class="brass" width="26" height="7"/>
    <rect class="lintel" y={26.0 - story} width="14" height="42"/>
    <circle class="plate" cx="62" cy="-254" r="21"/>
    <text class="plate-text" x="62" y="-246">{shaft.sign(floor)}</text>
    <path class="level-line" d="M -310 0 H 0"/>
    <text class="stencil" x="-133" y="-110">{shaft.sign(floor)}</text>
  </g>
}

view Sconce() {
  <circle cy="-235" r="85" fill="url(#glow)"/>
  <path class="lamp" d="M 0 -214 l -17 -30 q 17 -12 34 0 Z"/>
  <path class="brass" d="M -6 -220 h 12 l -6 18 Z"/>
}

view Door(number: Int) {
  <rect class="door" x="110" y="-212" width="96" height="212"/>
  <path class="door-panel" d="M 126 -160 h 64 v 62 h -64 Z M 126 -80 h 64 v 62 h -64 Z"/>
  <circle class="brass" cx="119" cy="-98" r="4"/>
  <text class="door-number" x="158" y="-178">"{number}"</text>
}

view Palm() {
  <g transform="translate(160 0)">
    for angle in [-64, -38, -12, 14, 40, 66] {
      <path
        class="leaf"
        d="M 0 0 Q -26 -80 0 -140 Q 20 -70 0 0"
        transform="translate(0 -52) rotate({angle}) scale(0.75)"
      />
    }
    <path class="brass" d="M -28 -58 h 56 l -10 58 h -36 Z"/>
  </g>
}
