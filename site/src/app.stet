import ./game
import ./hands
import ./panel/panel { Controls }
import ./scene/scene { Scene }

view Page() {
  <main
    class="dark hotel {game.duty.name}"
    on.keydown={
      if event.key == " " {
        event.prevent_default()
        if not event.repeat { game.toggle_gate() }
      } else {
        hands.press_key(event)
      }
    }
    on.keyup={hands.release_key(event)}
  >
    <div class="workplace">
      <div class="stage">
        <Scene shift={game.shift} lever={game.handle.setting()} chalk_mm={game.chalk_mm}/>
      </div>
      <Controls/>
    </div>
  </main>
}
