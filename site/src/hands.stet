// What the player's fingers are doing to the lever.
import browser
import ./rules/hoist { Drive }
import ./rules/holds { Holds, way_of }
import ./rules/lever { Hand }

var held = Holds()

pub live hand: Hand = @held.hand()

pub fn let_go() { @held = Holds() }

pub fn grab(pointer: Int, setting: Drive) { @held.grab(pointer, setting) }

pub fn drag(pointer: Int, setting: Drive) { @held.drag(pointer, setting) }

pub fn drop(pointer: Int) { @held.drop(pointer) }

pub fn press_key(event: KeyEvent) {
  if way_of(event) is not none { event.prevent_default() }
  @held.press_key(event)
}

// The window hears a key lift wherever the focus has gone since, but not behind the context menu.
task hear_keys_lift {
  window.on_keyup(event => release_key(event), capture: true)
  window.on_contextmenu(_ => @held.release_arrows(), capture: true)
}

fn release_key(event: KeyboardEvent) {
  @held.release_key(KeyEvent { code: event.code, key: event.key, shift: event.shift_key })
}
