import widgets/dialog
import ./buttons { Button }
import ./game
import ./help { Help }

// The Escape that paused the game may still be down, and its repeats mustn't close the dialog.
fn ignore_held_escape(event: KeyEvent) {
  if event.repeat and event.key == "Escape" { event.prevent_default() }
}

pub view Pause() {
  <dialog.Dialog
    aria-label="Paused"
    on.keydown={ignore_held_escape(event)}
    on.close={game.resume()}
  >
    <div class="stack">
      <h2>"Paused"</h2>
      <p>{game.job.lesson()}</p>
      <Help/>
      <div class="row">
        <Button class="primary" autofocus on.press={game.resume()}>"Carry on"</Button>
        <Button on.press={game.finish()}>"End the shift"</Button>
      </div>
    </div>
  </dialog.Dialog>
}
