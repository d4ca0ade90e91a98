import ./game
import ./hands
import ./workplace { Workplace }

view Page() {
  <main
    class="dark hotel {game.duty.name}"
    on.keydown={
      if event.key == " " {
        event.prevent_default()
        if not event.repeat { game.toggle_gate() }
      } else {
        hands.press_key(event)
      }
    }
    on.keyup={hands.release_key(event)}
  >
    <Workplace/>
  </main>
}
