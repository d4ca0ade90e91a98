// What the player's fingers are doing to the lever.
import ./rules/lever { Hand, Way }

// If both arrows are held, the later one counts.
var held_arrows: List<Way> = []
var is_shift_held = false

pub live hand: Hand = if @held_arrows.last() is some(way) {
  :easing(way, @is_shift_held)
} else {
  :off
}

fn arrow_of(event: KeyEvent) -> Way? {
  match event.key {
    "ArrowUp" => Way.up
    "ArrowDown" => Way.down
    else => none
  }
}

pub fn press_key(event: KeyEvent) {
  @is_shift_held = event.shift
  way = arrow_of(event) else return
  event.prevent_default()
  if not @held_arrows.has(way) { @held_arrows.push(way) }
}

pub fn release_key(event: KeyEvent) {
  @is_shift_held = event.shift
  way = arrow_of(event) else return
  @held_arrows.retain(held => held != way)
}
