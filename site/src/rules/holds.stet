// Which keys and which pointer have hold of the lever.
import ./hoist { Drive }
import ./lever { Hand, Way }

// The pointer that has hold of the lever, and where it's holding it.
data Grip { pointer: Int, setting: Drive }

pub type Holds { grip: Grip? = none, arrows: List<Way> = [], is_shift_held: Bool = false }
  // A pointer keeps the lever until it lifts, whatever else is pressed.
  claim every pub method except [drop] {
    if (old @grip) is some(first) { @grip?.pointer == first.pointer }
  }
  // A pointer takes the lever only as it lands, so one that found it held never does.
  claim every pub method except [grab] {
    if (old @grip) is none { @grip is none }
  }
  claim every pub method except [grab, drag, drop] { @grip == old @grip }

spec fn has_other_pointer(holds: Holds, pointer: Int) -> Bool {
  holds.grip is some(held) and held.pointer != pointer
}

pub fn Holds.new() -> Holds { Holds {} }

// If both arrows are held, the later one counts.
pub fn Holds.hand(self) -> Hand {
  claim if @grip is some(held) { result == :at(held.setting) }

  match (@grip, @arrows.last()) {
    (some(held), _) => :at(held.setting)
    (none, some(way)) => :easing(way, @is_shift_held)
    (none, none) => :off
  }
}

pub fn Holds.grab(edit self, pointer: Int, setting: Drive) {
  claim @grip
    == if has_other_pointer(old self, pointer) { old @grip } else { Grip { pointer, setting } }

  // The same pointer can land twice, if the page never heard it lift.
  if @grip is none or @grip?.pointer == pointer { @grip = Grip { pointer, setting } }
}

pub fn Holds.drag(edit self, pointer: Int, setting: Drive) {
  claim @hand() == if (old @grip)?.pointer == pointer { :at(setting) } else { (old self).hand() }

  if @grip?.pointer == pointer { @grip = Grip { pointer, setting } }
}

pub fn Holds.drop(edit self, pointer: Int) {
  claim @grip == if has_other_pointer(old self, pointer) { old @grip } else { none }

  if @grip?.pointer == pointer { @grip = none }
}

pub fn way_of(event: KeyEvent) -> Way? {
  match event.key {
    "ArrowUp" => Way.up
    "ArrowDown" => Way.down
    else => none
  }
}

pub fn Holds.press_key(edit self, event: KeyEvent) {
  @is_shift_held = event.shift
  way = way_of(event) else return
  if not @arrows.has(way) { @arrows.push(way) }
}

pub fn Holds.release_key(edit self, event: KeyEvent) {
  @is_shift_held = event.shift
  way = way_of(event) else return
  @arrows.retain(held => held != way)
}
