// The shift report, which draws every approach beside the tip that it earned.
import ../rules/guests { Guest }
import ../rules/logbook { Approach, Crossing }
import ../rules/shaft
import ../rules/shift { Shift }
import ../rules/tips { Tip }
import ../scene/figures { Figure }
import ../stars { Stars }
import ../words { money }
import ./chart { Chart }

const remarks = [
  "The manager would like a word.",
  "Nobody fell over.",
  "A steady hand. The guests have noticed.",
  "They never felt it stop.",
]

// The children are the buttons.
pub view Report(shift: Shift, earlier_best_cents: Int, children: view()) {
  live cents = shift.book.cents()
  live stars = shift.job.stars_for(@cents)

  <div class="report">
    <header>
      <hgroup>
        <h1 tabindex="-1" autofocus>"Shift report: {shift.job.title()}"</h1>
        <p class="summary">{summary(shift)}</p>
        <div class="row">children()</div>
      </hgroup>
      <div class="takings">
        <strong class="total">{money(@cents)}</strong>
        <Stars count={@stars}/>
        <p class="remark">
          {remarks[@stars]}
          if shift.job.star_cents().get(@stars) is some(next) {
            " The next star is at {money(next)}."
          }
        </p>
        if earlier_best_cents > 0 {
          <p class="earlier">"Best before this shift: {money(earlier_best_cents)}"</p>
        }
      </div>
    </header>
    <Losses loss={shift.book.loss()}/>
    if shift.job.is_full_house() { <Stairs takers={shift.stair_takers()}/> }
    if shift.book.approaches.is_empty() {
      <p class="legend">"The gate never opened, so there's nothing to draw."</p>
    } else {
      <p class="legend">
        "Each line is the car's height against time, magnified near level and marked in millimeters. "
        "The gate was open where it's shaded. A dot is a guest crossing, and its bar is their tolerance."
      </p>
    }
    <ol>
      for i, approach in shift.book.approaches key i { <Card number={i + 1} approach={approach}/> }
    </ol>
  </div>
}

fn summary(shift: Shift) -> Text {
  stops = shift.book.approaches.size.with_noun("approach", "approaches")
  delivered = shift.count_at(:delivered)
  :full_house(number) =
    shift.job else return "{delivered} of {shift.guests.size} guests delivered, in {stops}."

  lasted = words.minutes(shift.clock_ms / 1000)
  "Number {number} lasted {lasted}. {delivered.with_noun("guest", "guests")} delivered, in {stops}."
}

view Stairs(takers: List<Guest>) {
  <div class="stair-takers">
    <h2>
      if takers.is_empty() { "Nobody" } else { "{takers.size}" } " took the stairs"
    </h2>
    <ul>
      for guest in takers {
        left_at = words.minutes(guest.patience_ends_ms() / 1000)
        <li>"{guest.name}, from {shaft.floor_name(guest.from)} at {left_at}"</li>
      }
    </ul>
  </div>
}

view Losses(loss: Tip) {
  <dl class="losses">
    <div><dt>"Lost to the step"</dt><dd>{money(loss.step)}</dd></div>
    <div><dt>"Lost to delay"</dt><dd>{money(loss.speed)}</dd></div>
    <div><dt>"Lost to spilled tea or waking"</dt><dd>{money(loss.care)}</dd></div>
  </dl>
}

view Card(number: Int, approach: Approach) {
  <li class="approach">
    <div>
      <h2>"{number}. {words.floor_title(approach.floor)}"</h2>
      <p class="facts">{facts(approach)}</p>
      <Chart approach={approach}/>
    </div>
    <div class="earnings">
      <strong class="tip">{money(approach.cents())}</strong>
      if approach.marks.is_empty() { <p>"Nobody crossed."</p> }
      for i, mark in approach.marks key i { <Receipt crossing={mark.crossing}/> }
    </div>
  </li>
}

fn facts(approach: Approach) -> Text {
  tries = if approach.tries > 1 { " · {approach.tries} tries" } else { "" }
  "Opened {words.step(approach.step_mm)} · {approach.load_kg} kg · brake {approach.brake_celsius} °C{tries}"
}

view Receipt(crossing: Crossing) {
  live guest = crossing.guest

  <div class="receipt">
    <svg viewBox="-90 -190 180 195" aria-hidden="true">
      <Figure
        kind={@guest.kind}
        name={@guest.name}
        tea_percent={@guest.tea_percent()}
        sleep={@guest.sleep}
      />
    </svg>
    <p>
      <b>"{@guest.name} {if @guest.place == :aboard { "in" } else { "out" }}"</b>
      for item in items(crossing) { <span>{item}</span> }
      for line in losses(crossing) {
        <em class="lost" class.nothing={crossing.loss().cents() == 0}>{line}</em>
      }
    </p>
  </div>
}

// What each part of a tip was for.
fn items(crossing: Crossing) -> List<Text> {
  Crossing { guest, step_mm, tip } = crossing
  var lines: List<Text> = ["{money(tip.step)} for {words.step(step_mm)}"]
  if guest.place == :aboard { return lines }

  lines.push("{money(tip.speed)} for speed")
  match guest.kind {
    :tea_cart => lines.push("{money(tip.care)} for {guest.tea_percent()}% of the tea")
    :sleepwalker if guest.sleep > 0 => lines.push("{money(tip.care)} for sound sleep")
    :sleepwalker => lines.push("{money(tip.care)} for being woken")
    else => {}
  }

  lines
}

// What kept a tip from being a perfect crossing's.
fn losses(crossing: Crossing) -> List<Text> {
  loss = crossing.loss()
  if loss.cents() == 0 { return ["Nothing lost"] }

  harm = if crossing.guest.kind == :tea_cart { "spilled tea" } else { "waking" }
  [(loss.step, "the step"), (loss.speed, "delay"), (loss.care, harm)]
    .filter(((cents, _)) => cents > 0)
    .map(((cents, cause)) => "{money(cents)} lost to {cause}")
}
