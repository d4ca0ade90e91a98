// The page: which screen is showing, and what the keys do.
import browser
import widgets/shortcuts { Command }
import widgets/tooltips { Tooltips }
import ./game
import ./lever_input
import ./menu { Menu }
import ./pause { Pause }
import ./report/report { Report }
import ./rules/rota { Duty }
import ./sound
import ./staging { GuestList }
import ./workplace { Workplace }

with GuestList = staging.AsBooked {}

type Shortcut = gate | inch_up | inch_down | mute

const commands: List<Command<Shortcut>> = [
  Command { id: :gate, label: "Open or shut the gate", keys: "space" },
  Command { id: :inch_up, label: "Inch up", keys: "w" },
  Command { id: :inch_down, label: "Inch down", keys: "s" },
  Command { id: :mute, label: "Turn the sound on or off", keys: "m" },
]

var listener = shortcuts.Listener()

fn press_key(event: KeyEvent) {
  if game.phase != :working { return }
  lever_input.press_key(event)

  // Shift belongs to the lever, and may be down whenever the player reaches for another key.
  shortcut = @listener.press(KeyEvent { ..event, shift: false }, commands) else return
  if event.repeat { return }
  match shortcut {
    :gate => game.toggle_gate()
    :inch_up => game.inch(:up)
    :inch_down => game.inch(:down)
    :mute => sound.toggle()
  }
}

// Escape isn't a command, since it never reaches the page's handler while a tooltip is showing or
// a notice has the focus. The window hears it before either.
task hear_escape {
  window.on_keydown(event => pause_on_escape(event), capture: true)
}

fn pause_on_escape(event: KeyboardEvent) {
  if game.phase != :working or event.key != "Escape" { return }

  // Otherwise this same press would close the dialog that it opens.
  event.prevent_default()
  if not event.repeat { game.pause() }
}

view Page() {
  // Full house borrows the sky of teatime.
  live sky = if game.job is :duty(duty) { duty } else { Duty.tea }

  <main class="dark hotel {@sky.name}" on.keydown={press_key(event)}>
    match game.phase {
      :choosing => <Menu/>
      :working | :paused => <Workplace/>
      :reporting => <Report shift={game.shift} earlier_best_cents={game.earlier_best_cents}>
        <WhatNext/>
      </Report>
    }
    if game.phase == :paused { <Pause/> }
    <Tooltips/>
  </main>
}

view WhatNext() {
  if game.job.next() is some(next) {
    <button class="primary" on.click={game.begin(:duty(next))}>"Next shift: {next.title}"</button>
  }
  <button on.click={game.begin(game.job)}>"Work it again"</button>
  <button on.click={game.show_menu()}>"All shifts"</button>
}
