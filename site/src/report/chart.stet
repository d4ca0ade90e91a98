// One approach, drawn as the car's distance from the landing against time.
import ../rules/logbook { Approach, approach_mm }
import ../rules/shaft
import ../scale
import ../words

const left = 50.0
const width = 300.0
const half_height = 76.0

const gridlines = [
  (1000, "+1 m"), (100, "+100"), (10, "+10"), (-10, "−10"), (-100, "−100"), (-1000, "−1 m"),
]

fn x_of(sample: Int, approach: Approach) -> F64 {
  (left + width * F64(sample) / F64(max(approach.path.size - 1, 1))).round_to(1)
}

fn y_of(step_mm: Int) -> F64 {
  (0.0 - half_height * scale.share(step_mm, approach_mm)).round_to(1)
}

fn line(approach: Approach) -> Text {
  landing = shaft.landing_mm(approach.floor)
  var points = List<Text>()
  for i, sample in approach.path {
    points.push("{x_of(i, approach)},{y_of(sample.height_mm - landing)}")
  }

  points.join(" ")
}

// The first and last sample of each stretch in which the gate was open.
fn open_spans(approach: Approach) -> List<(Int, Int)> {
  var spans = List<(Int, Int)>()
  for i, sample in approach.path {
    if not sample.is_gate_open { continue }
    if i > 0 and approach.path[i - 1].is_gate_open {
      spans[spans.size - 1].1 = i
    } else {
      spans.push((i, i))
    }
  }

  spans
}

pub view Chart(approach: Approach) {
  <svg
    class="chart"
    viewBox="0 -82 360 164"
    role="img"
    aria-label="The approach to {shaft.floor_name(approach.floor)}, where the gate opened {words.step(approach.step_mm)}"
  >
    for i, (first, last) in open_spans(approach) key i {
      x = x_of(first, approach)
      <rect class="open" x={x} y="-80" width={(x_of(last, approach) - x).round_to(1)} height="160"/>
    }
    for (mm, label) in gridlines key mm {
      <path class="grid" d="M {left} {y_of(mm)} h {width}"/>
      <text class.minor={mm.abs() == 10} x={left - 6.0} y={y_of(mm) + 3.5}>{label}</text>
    }
    <path class="level" d="M {left} 0 h {width}"/>
    <text x={left - 6.0} y="3.5">"level"</text>
    <polyline points={line(approach)}/>
    for i, mark in approach.marks key i {
      reach = y_of(-mark.crossing.guest.kind.tolerance_mm)
      <g transform="translate({x_of(mark.sample, approach)} 0)">
        <path class="tolerance" d="M -4 {-reach} h 8 M 0 {-reach} V {reach} M -4 {reach} h 8"/>
        <circle cy={y_of(mark.crossing.step_mm)} r="4"/>
      </g>
    }
  </svg>
}
