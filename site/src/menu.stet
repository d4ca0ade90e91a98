// The first screen, where the player picks a shift.
import ./game
import ./help { Help }
import ./records
import ./rules/rota { Duty }
import ./scene/scene { Scene }
import ./stars { Stars }
import ./words

pub view Menu() {
  var poster = rota.poster()

  <div class="front">
    <hgroup>
      <h1>"Mind the Step"</h1>
      <p>
        "The hotel's old elevator has a lever, a tired brake and a very long cable. Stop it exactly level."
      </p>
    </hgroup>
    <div class="poster gala"><Scene shift={@poster} lever={0}/></div>
    <ol aria-label="Shifts">
      for duty in Duty.all { <li><Choice duty={duty}/></li> }
    </ol>
    <footer><Help/></footer>
  </div>
}

view Choice(duty: Duty) {
  live best = records.best_cents(duty)
  live is_next = Duty.all.first_where(other => records.best_cents(other) == 0) == duty

  <button
    class="plain choice"
    class.next={@is_next}
    aria-label="Work the shift: {duty.title}"
    on.click={game.begin(duty)}
  >
    <span class="hour {duty.name}"><span>{duty.hour}</span></span>
    <span><b>{duty.title}</b><small>{duty.lesson}</small></span>
    <span class="record">
      if @best > 0 {
        <Stars count={duty.stars_for(@best)}/>
        <small class="best">"Best {words.money(@best)}"</small>
      } else if @is_next {
        <span class="start">"Start"</span>
      } else {
        <Stars count={0}/>
      }
    </span>
  </button>
}
