// The record of a shift: the path of each approach to a floor, and who crossed there.
import ./car { Car }
import ./guests { Guest }
import ./hoist { tick_ms }
import ./shaft { Floor }
import ./tips { Tip }

pub const sample_ms = 40

// An approach is drawn from the moment that the car last came this close.
pub const approach_mm = 3000

// A longer wait than this is left out of the path, so a pause for thought doesn't squash it.
const rest_samples = 12

// This is the last 30 seconds of movement.
const trail_samples = 750

pub data Sample { height_mm: Int, is_gate_open: Bool }

// `guest` is as they were just after crossing, so they're either aboard or delivered.
pub data Crossing { guest: Guest, step_mm: Int, tip: Tip }

// A crossing, and the position in the path at which it happened.
pub data Mark { sample: Int, crossing: Crossing }

// One visit to a floor. Shutting the gate to level the car again is another try at the same one.
// The step, the load and the temperature are those at which the gate first opened.
pub data Approach {
  floor: Floor,
  step_mm: Int,
  load_kg: Int,
  brake_celsius: Int,
  tries: Int = 1,
  path: List<Sample>,
  marks: List<Mark> = [],
}

pub spec fn Crossing.paid(self) -> Int { @tip.step + @tip.speed + @tip.care }

pub fn Crossing.loss(self) -> Tip { tips.lost_from(@guest, @tip) }

spec fn Approach.crossings(self) -> [Crossing] { @marks.map(mark => mark.crossing) }

pub fn Approach.cents(self) -> Int {
  claim result == @crossings().sum(crossing => crossing.paid())

  @marks.sum(mark => mark.crossing.tip.cents())
}

// `trail` is the car's path since the gate last shut. `stayed_at` is the floor of the latest
// approach, until the car comes nearer to another.
pub type Logbook {
  pub readonly approaches: List<Approach> = [],
  trail: List<Sample> = [],
  stayed_at: Floor? = none,
  was_gate_open: Bool = false,
  since_sample_ms: Int = 0,
}
  claim if @stayed_at is some(floor) { @approaches.last()?.floor == floor }
  claim if @was_gate_open { @approaches.size > 0 }
  // Only `note` enters a crossing, and nothing loses one or moves it to another approach.
  claim every method except [note] { @crossings() == (old self).crossings() }
  claim every method { keeps_entries(old @approaches, @approaches) }

// All that has been entered, in order.
pub spec fn Logbook.crossings(self) -> [Crossing] {
  @approaches.flat_map(approach => approach.crossings())
}

pub spec fn Logbook.takings(self) -> Int { @crossings().sum(crossing => crossing.paid()) }

pub spec fn Logbook.has_gate_open(self) -> Bool { @was_gate_open }

// Each approach keeps its floor, and the marks that it had.
pub spec fn keeps_entries(before: [Approach], after: [Approach]) -> Bool {
  after.size >= before.size and every i, approach in before {
    after[i].floor == approach.floor
      and after[i].marks.size >= approach.marks.size
      and after[i].marks[..approach.marks.size] == approach.marks
  }
}

pub fn Logbook.new() -> Logbook { Logbook {} }

pub fn Logbook.cents(self) -> Int {
  claim result == @takings()

  @approaches.sum(approach => approach.cents())
}

// The total of each kind of loss.
pub fn Logbook.loss(self) -> Tip {
  claim result.step == @crossings().sum(crossing => crossing.loss().step)
  claim result.speed == @crossings().sum(crossing => crossing.loss().speed)
  claim result.care == @crossings().sum(crossing => crossing.loss().care)

  crossings = @approaches.flat_map(approach => approach.marks.map(mark => mark.crossing))
  tips.total(crossings.map(crossing => crossing.loss()))
}

// Call this once a tick.
pub fn Logbook.watch(edit self, car: Car) {
  // When the gate opens, the latest approach is one to the floor that the car is at. It's a new one
  // unless the car has stayed there since the last.
  spec is_opening = car.gate > 0 and not old @was_gate_open
  spec has_stayed = old @stayed_at == car.floor()
  claim @was_gate_open == (car.gate > 0)
  claim @stayed_at == if is_opening or has_stayed { some(car.floor()) } else { none }
  claim @approaches.size == old @approaches.size + if is_opening and not has_stayed { 1 } else { 0 }

  if @stayed_at != car.floor() { @stayed_at = none }
  is_gate_open = car.gate > 0
  if is_gate_open and not @was_gate_open { @arrive(car) }
  @was_gate_open = is_gate_open

  @since_sample_ms += tick_ms
  if @since_sample_ms < sample_ms { return }
  @since_sample_ms = 0

  sample = Sample { height_mm: car.height_mm(), is_gate_open }
  if is_gate_open {
    extend(edit @approaches[@approaches.size - 1].path, sample)
  } else {
    extend(edit @trail, sample)
    if @trail.size > trail_samples { _ = @trail.remove(0) }
  }
}

// Enters a crossing under the latest approach. There is one, since the gate is open.
pub fn Logbook.note(edit self, take crossing: Crossing) {
  proved require @approaches.size > 0
  claim @crossings() == (old self).crossings() + [crossing]
  claim @takings() == (old self).takings() + crossing.paid()
  claim @approaches.size == old @approaches.size
    and @approaches.last()?.marks.last()?.crossing == crossing

  edit approach = @approaches[@approaches.size - 1]
  approach.marks.push(Mark { sample: approach.path.size - 1, crossing })
}

spec fn is_in_reach(sample: Sample, floor: Floor) -> Bool {
  (sample.height_mm - (floor - 1) * shaft.story_mm).abs() <= 3000
}

// Whether `path` is all of the trail since the car was last over 3 m from the floor.
spec fn is_last_stretch(path: [Sample], trail: [Sample], floor: Floor) -> Bool {
  start = trail.size - path.size
  start >= 0
    and path == trail[start..]
    and (every sample in path { is_in_reach(sample, floor) })
    and (start == 0 or not is_in_reach(trail[start - 1], floor))
}

fn Logbook.arrive(edit self, car: Car) {
  // A new approach is drawn for its last 3 m, and then where the gate opened.
  claim if old @stayed_at != car.floor() {
    @approaches.last() is some(approach)
      and approach.path.size > 0
      and is_last_stretch(approach.path[..approach.path.size - 1], old @trail, car.floor())
  }

  floor = car.floor()
  trail = replace(edit @trail, [])
  opening = Sample { height_mm: car.height_mm(), is_gate_open: true }

  if @stayed_at == floor {
    edit approach = @approaches[@approaches.size - 1]
    approach.tries += 1
    approach.path.append(trail + [opening])
    return
  }

  landing = shaft.landing_mm(floor)
  last_far = trail.find_last_where(sample => (sample.height_mm - landing).abs() > approach_mm)
  start = if last_far is some(index) { index + 1 } else { 0 }

  @stayed_at = floor
  @approaches.push(Approach {
    floor,
    step_mm: car.step_mm(),
    load_kg: car.load,
    brake_celsius: car.machine.brake_celsius(),
    path: trail[start..] + [opening],
  })
}

fn extend(edit path: List<Sample>, sample: Sample) {
  is_resting =
    path.size >= rest_samples and path[path.size - rest_samples..].all(earlier => earlier == sample)

  if not is_resting { path.push(sample) }
}
