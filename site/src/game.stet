// The game's state, and the loop that moves it on.
import ./advice
import ./lever_input
import ./records
import ./rules/car { GateRefusal }
import ./rules/guests { Guest }
import ./rules/hoist { tick_ms }
import ./rules/lever { Lever, Way }
import ./rules/rota { Job }
import ./rules/shift { Cue, Shift }
import ./sound
import ./staging

// A longer gap between frames counts as this long, so the car doesn't leap after a stall.
const longest_frame_ms = 100.0

pub type Phase = choosing | working | paused | reporting

pub var phase = Phase.choosing
pub var shift = Shift(:duty(:breakfast))
pub var lever = Lever()
pub live job: Job = @shift.job

// The record when this shift began. The saved one won't do, since each pause may raise it.
pub var earlier_best_cents = 0

// Why the gate has just refused to open.
var refusal: GateRefusal? = none

// Those who have taken the stairs in the last few seconds.
var just_left: List<Guest> = []

pub live advice_line: Text = advice.news(@shift, @just_left) + @guidance

live guidance: Text = if @refusal is some(why) {
  advice.on_refusal(why)
} else if @job == :duty(:breakfast) and advice.is_first_trip(@shift) {
  advice.first_lesson
} else {
  advice.on_shift(@shift, @lever.setting())
}

// Where the car would stop, in a shift that shows it.
pub live chalk_mm: Int? = if @job.has_chalk_mark() and @shift.car.machine.speed != 0 {
  @shift.car.resting_mm()
} else {
  none
}

pub fn begin(chosen: Job) {
  @shift = staging.shift_for(chosen)
  @earlier_best_cents = records.best_cents(chosen)
  @lever = Lever()
  @refusal = none
  announce.stop()
  @just_left = []
  sound.wake()
  resume()
}

// Leaving the page pauses the shift too, so this may be the last chance to keep its takings.
pub fn pause() {
  if @phase != :working { return }
  sound.hush()
  records.enter(@job, @shift.book.cents())
  @phase = :paused
}

// The page may not have heard a key or a finger lift while the shift wasn't running.
pub fn resume() {
  lever_input.let_go()
  @phase = :working
}

pub fn finish() {
  sound.hush()
  records.enter(@job, @shift.book.cents())
  @phase = :reporting
}

pub fn show_menu() { @phase = :choosing }

task pause_when_away {
  loop {
    await Window.wait_for(["blur", "visibilitychange"])
    pause()
  }
}

pub fn toggle_gate() {
  if @phase != :working { return }
  @refusal = none
  cues = @shift.toggle_gate() catch why { return explain(why) }
  play(cues)
}

pub fn inch(way: Way) {
  if @phase != :working { return }
  play(@shift.start_inch(way, lever_input.pull))
}

action explain(why: GateRefusal) {
  restart if running

  @refusal = why
  await sleep(1500ms)
  @refusal = none
}

// This goes by the wall's clock, since the shift's hurries on once the last guest has gone.
action announce(guest: Guest) {
  overlap if running

  @just_left.push(guest)
  await sleep(5s)
  @just_left.retain(other => other.name != guest.name)
}

task run_shift {
  run while @phase == :working

  var last_frame = await Window.next_frame(), owed_ms = 0.0
  while not @shift.is_over() {
    now = await Window.next_frame()
    owed_ms += min(now - last_frame, longest_frame_ms)
    last_frame = now
    while owed_ms >= F64(tick_ms) {
      owed_ms -= F64(tick_ms)
      tick()
    }

    sound.follow(@shift.car)
  }

  finish()
}

fn tick() {
  @lever.tick(lever_input.pull)
  play(@shift.tick(@lever.setting()))
}

fn play(cues: [Cue]) {
  for cue in cues {
    sound.play(cue)
    if cue is :took_stairs(guest) { announce(guest) }
  }
}
