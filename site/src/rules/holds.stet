// Which keys and which pointer have hold of the lever.
import ./hoist { Drive }
import ./lever { Hand, Way }

// The pointer that has hold of the lever, and where it's holding it.
data Grip { pointer: Int, setting: Drive }

pub type Holds { grip: Grip? = none, arrows: List<Way> = [], is_shift_held: Bool = false }

pub fn Holds.new() -> Holds { Holds {} }

// If both arrows are held, the later one counts.
pub fn Holds.hand(self) -> Hand {
  match (@grip, @arrows.last()) {
    (some(held), _) => :at(held.setting)
    (none, some(way)) => :easing(way, @is_shift_held)
    (none, none) => :off
  }
}

pub fn Holds.grab(edit self, pointer: Int, setting: Drive) { @grip = Grip { pointer, setting } }

pub fn Holds.drag(edit self, pointer: Int, setting: Drive) {
  if @grip?.pointer == pointer { @grip = Grip { pointer, setting } }
}

pub fn Holds.drop(edit self, pointer: Int) {
  if @grip?.pointer == pointer { @grip = none }
}

pub fn way_of(event: KeyEvent) -> Way? {
  match event.key {
    "ArrowUp" => Way.up
    "ArrowDown" => Way.down
    else => none
  }
}

pub fn Holds.press_key(edit self, event: KeyEvent) {
  @is_shift_held = event.shift
  way = way_of(event) else return
  if not @arrows.has(way) { @arrows.push(way) }
}

pub fn Holds.release_key(edit self, event: KeyEvent) {
  @is_shift_held = event.shift
  way = way_of(event) else return
  @arrows.retain(held => held != way)
}
