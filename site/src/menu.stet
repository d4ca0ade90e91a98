// The first screen, where the player picks a shift.
import locale
import time
import ./game
import ./help { Help }
import ./records
import ./rules/bookings
import ./rules/poster
import ./rules/rota { Duty, Job }
import ./scene/scene { Scene }
import ./stars { Stars }
import ./words

pub view Menu() {
  var moment = poster.moment()

  <div class="front">
    <hgroup>
      <h1>"Mind the Step"</h1>
      <p>
        "The hotel's old elevator has a lever, a tired brake and a very long cable. Stop it exactly level."
      </p>
    </hgroup>
    <div class="poster gala"><Scene shift={@moment} lever_setting={0}/></div>
    <ol aria-label="Shifts">
      for duty in Duty.all { <li><Choice duty={duty}/></li> }
      <li><FullHouse/></li>
    </ol>
    <footer><Help/></footer>
  </div>
}

view Choice(duty: Duty) {
  live is_next = Duty.all.first_where(other => records.best_cents(:duty(other)) == 0) == duty

  <button
    class="plain choice"
    class.next={@is_next}
    aria-label="Work the shift: {duty.title}"
    on.click={game.begin(:duty(duty))}
  >
    <span class="hour {duty.name}"><span>{duty.hour}</span></span>
    <span><b>{duty.title}</b><small>{duty.lesson}</small></span>
    <span class="record">
      if @is_next { <span class="start">"Start"</span> } else { <Record job={:duty(duty)}/> }
    </span>
  </button>
}

view Record(job: Job) {
  live best = records.best_cents(job)

  <Stars count={job.stars_for(@best)}/>
  if @best > 0 { <small class="best">"Best {words.money(@best)}"</small> }
}

// Today's date on the player's device, as in 20270109.
fn todays_number() -> Text {
  now = Clock.now()
  today = locale.local_date(now) else time.date(now)
  "{today.year * 10_000 + today.month * 100 + today.day}"
}

view FullHouse() {
  var offered = todays_number()
  var typed = @offered
  var was_refused = false
  live number = bookings.read_number(@typed)
  live is_refused = @was_refused and @number is none

  // The menu may be left open overnight.
  task follow_the_date {
    loop {
      await sleep(5s)
      today = todays_number()
      if @typed == @offered { @typed = today }
      @offered = today
    }
  }

  fn begin() {
    if @number is some(number) { game.begin(:full_house(number)) } else { @was_refused = true }
  }

  <form class="endless" on.submit={begin()}>
    <span class="hour tea"><span>"All day"</span></span>
    <span><b>{rota.full_house_title}</b><small>{rota.full_house_lesson}</small></span>
    <span class="record">
      if @number is some(number) { <Record job={:full_house(number)}/> }
    </span>
    <div class="entry">
      <label>
        "Number"
        <input
          inputmode="numeric"
          autocomplete="off"
          aria-invalid={@is_refused}
          value={edit @typed}
        />
      </label>
      <button aria-label="Work the shift: {rota.full_house_title}">"Work it"</button>
      if @is_refused {
        <p role="alert">"Type a whole number from 1 to 99999999."</p>
      }
    </div>
  </form>
}
