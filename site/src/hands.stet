// What the player's fingers are doing to the lever.
import ./rules/hoist { Drive }
import ./rules/lever { Hand, Way }

// If both arrows are held, the later one counts.
var held_arrows: List<Way> = []
var is_shift_held = false

// The pointer that has hold of the lever, and where it's holding it.
data Grip { pointer: Int, setting: Drive }

var grip: Grip? = none

pub live hand: Hand = match (@grip, @held_arrows.last()) {
  (some(held), _) => :at(held.setting)
  (none, some(way)) => :easing(way, @is_shift_held)
  (none, none) => :off
}

pub fn let_go() {
  @held_arrows = []
  @is_shift_held = false
  @grip = none
}

pub fn grab(pointer: Int, setting: Drive) { @grip = Grip { pointer, setting } }

pub fn drag(pointer: Int, setting: Drive) {
  if @grip?.pointer == pointer { grab(pointer, setting) }
}

pub fn drop(pointer: Int) {
  if @grip?.pointer == pointer { @grip = none }
}

fn arrow_of(event: KeyEvent) -> Way? {
  match event.key {
    "ArrowUp" => Way.up
    "ArrowDown" => Way.down
    else => none
  }
}

pub fn press_key(event: KeyEvent) {
  @is_shift_held = event.shift
  way = arrow_of(event) else return
  event.prevent_default()
  if not @held_arrows.has(way) { @held_arrows.push(way) }
}

pub fn release_key(event: KeyEvent) {
  @is_shift_held = event.shift
  way = arrow_of(event) else return
  @held_arrows.retain(held => held != way)
}
