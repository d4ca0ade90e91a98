// The elevator's noises, which are all made from plain tones.
import browser
import storage
import ./rules/car { Car }
import ./rules/shift { Cue }

// The motor's hum and the brake's squeal sound all the time, and are turned down to nothing.
data Drone { tone: OscillatorNode, volume: GainNode }
data Speaker { context: AudioContext, hum: Drone, squeal: Drone }

live choice = storage.slot("mind-the-step-sound", true)
pub live is_on: Bool = @choice.value

// A browser allows sound only after a click or a key press, so this is made at one.
var speaker: Speaker? = none

pub fn toggle() {
  @choice.set(not @is_on)
  wake()
  hush()
}

// Another tab may switch the sound on, or the browser suspend it, in the middle of a shift. These
// listeners run before the press's own handler, so that its noise is heard too.
pub fn wake_at_each_press() {
  window.on_keydown(_ => wake(), capture: true)
  window.on_pointerdown(_ => wake(), capture: true)
  window.on_click(_ => wake(), capture: true)

  // Some browsers allow sound only as a finger lifts.
  window.on_touchend(_ => wake(), capture: true)
}

pub fn wake() {
  if not @is_on or not window.supports("AudioContext") { return }
  if @speaker is some(output) { return resume(output.context) }
  context = AudioContext()
  @speaker = Speaker { context, hum: drone(context), squeal: drone(context) }
}

// If the browser refuses, the next press tries again.
action resume(context: AudioContext) {
  overlap if running

  if context.state != :running {
    await context.resume() catch _ {}
  }
}

fn drone(context: AudioContext) -> Drone {
  tone = OscillatorNode(context, type: :triangle)
  volume = GainNode(context, gain: 0.0)
  tone.connect(volume)
  volume.connect(context.destination)
  tone.start()
  Drone { tone, volume }
}

fn Drone.glide(self, frequency: F64, loudness: F64) {
  now = @volume.context.current_time
  @tone.frequency.set_target_at_time(frequency, now, 0.03)
  @volume.gain.set_target_at_time(loudness, now, 0.03)
}

// The hum's pitch follows the speed, so that a stop can be judged by ear.
pub fn follow(car: Car) {
  output = @speaker else return
  if not @is_on { return hush() }
  speed = F64(car.machine.speed.abs()) / 1_000_000.0
  output.hum.glide(70.0 + 45.0 * speed, if car.drive == 0 { 0.0 } else { 0.09 })
  output.squeal.glide(900.0 + 180.0 * speed, if car.is_skidding() { 0.015 } else { 0.0 })
}

pub fn hush() {
  output = @speaker else return
  output.hum.glide(70.0, 0.0)
  output.squeal.glide(900.0, 0.0)
}

pub fn play(cue: Cue) {
  match cue {
    :bell => {
      strike(1175.0, 0.1, 1.2)
      strike(2930.0, 0.02, 0.5)
    }
    :coin => {
      strike(1976.0, 0.06, 0.15)
      strike(2637.0, 0.06, 0.4, delay: 0.07)
    }
    :rattle => {
      for i in 0..7 {
        strike(520.0 + 70.0 * F64(i % 3), 0.04, 0.04, delay: 0.05 * F64(i))
      }
    }
    :took_stairs(_) => {
      strike(330.0, 0.12, 0.25)
      strike(247.0, 0.12, 0.5, delay: 0.2)
    }
    :felt(:clunk) => strike(110.0, 0.35, 0.12)
    :felt(:bump) => strike(62.0, 0.6, 0.7)
    :felt(:skid) => {}
  }
}

// Plays a tone that dies away over some seconds.
fn strike(frequency: F64, loudness: F64, seconds: F64, delay: F64 = 0.0) {
  context = @speaker?.context else return
  if not @is_on { return }
  start = context.current_time + delay
  tone = OscillatorNode(context, frequency: frequency, type: :triangle)
  volume = GainNode(context)
  volume.gain.set_value_at_time(loudness, start)
  volume.gain.exponential_ramp_to_value_at_time(0.001, start + seconds)
  tone.connect(volume)
  volume.connect(context.destination)
  tone.start(start)
  tone.stop(start + seconds)
}
