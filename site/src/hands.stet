// What the player's fingers are doing to the lever.
import ./rules/hoist { Drive }
import ./rules/holds { Holds, way_of }
import ./rules/lever { Hand }

var held = Holds()

pub live hand: Hand = @held.hand()

pub fn let_go() { @held = Holds() }

pub fn grab(pointer: Int, setting: Drive) { @held.grab(pointer, setting) }

pub fn drag(pointer: Int, setting: Drive) { @held.drag(pointer, setting) }

pub fn drop(pointer: Int) { @held.drop(pointer) }

pub fn press_key(event: KeyEvent) {
  if way_of(event) is not none { event.prevent_default() }
  @held.press_key(event)
}

pub fn release_key(event: KeyEvent) { @held.release_key(event) }
