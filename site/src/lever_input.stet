// Hears the keys and the pointers that take hold of the lever, and let go of it.
import browser
import ./rules/hoist { Drive }
import ./rules/holders { Holders, way_of }
import ./rules/lever { Pull }

var holders = Holders()

pub live pull: Pull = @holders.pull()

pub fn let_go() { @holders = Holders() }

pub fn grab(pointer: Int, setting: Drive) { @holders.grab(pointer, setting) }

pub fn drag(pointer: Int, setting: Drive) { @holders.drag(pointer, setting) }

pub fn drop(pointer: Int) { @holders.drop(pointer) }

pub fn press_key(event: KeyEvent) {
  if way_of(event) is not none { event.prevent_default() }
  @holders.press_key(event)
}

// The window hears a key lift wherever the focus has gone since, but not behind the context menu.
task hear_keys_lift {
  window.on_keyup(event => release_key(event), capture: true)
  window.on_contextmenu(_ => @holders.release_arrows(), capture: true)
}

fn release_key(event: KeyboardEvent) {
  @holders.release_key(KeyEvent { code: event.code, key: event.key, shift: event.shift_key })
}
