import ./game
import ./hands
import ./scene/scene { Scene }

view Page() {
  <main
    class="dark hotel {game.duty.name}"
    on.keydown={if event.key == " " { game.toggle_gate() } else { hands.press_key(event) }}
    on.keyup={hands.release_key(event)}
  >
    <Scene shift={game.shift} lever={game.handle.setting()}/>
  </main>
}
