import widgets/dialog
import ./game
import ./help { Help }

pub view Pause() {
  <dialog.Dialog aria-label="Paused" on.close={game.resume()}>
    <div class="stack">
      <h2>"Paused"</h2>
      <p>{game.duty.lesson}</p>
      <Help/>
      <div class="row">
        <button class="primary" autofocus on.click={game.resume()}>"Carry on"</button>
        <button on.click={game.finish()}>"End the shift"</button>
      </div>
    </div>
  </dialog.Dialog>
}
