import ./game
import ./hands
import ./report/report { Report }
import ./workplace { Workplace }

view Page() {
  <main
    class="dark hotel {game.duty.name}"
    on.keydown={
      if game.phase != :working { return }
      if event.key == " " {
        event.prevent_default()
        if not event.repeat { game.toggle_gate() }
      } else {
        hands.press_key(event)
      }
    }
    on.keyup={hands.release_key(event)}
  >
    match game.phase {
      :working => <Workplace/>
      :reporting => <Report duty={game.duty} shift={game.shift}><WhatNext/></Report>
    }
  </main>
}

view WhatNext() {
  if game.duty.next() is some(next) {
    <button class="primary" on.click={game.begin(next)}>"Next shift: {next.title}"</button>
  }
  <button on.click={game.begin(game.duty)}>"Work it again"</button>
}
