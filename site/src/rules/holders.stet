// Which keys and which pointer have hold of the lever, and the pull that they add up to.
import ./hoist { Drive }
import ./lever { Pull, Way }

// The pointer that has hold of the lever, and where it's holding it.
data Grip { pointer: Int, setting: Drive }

// A key that went down as an arrow. On the number pad, it may type a digit by the time it lifts.
data Arrow { key: Text, way: Way }

pub type Holders { grip: Grip? = none, arrows: List<Arrow> = [], is_shift_held: Bool = false }
  // A pointer keeps the lever until it lifts, whatever else is pressed.
  claim every pub method except [drop] {
    if (old @grip) is some(first) { @grip?.pointer == first.pointer }
  }
  // A pointer takes the lever only as it lands, so one that found it held never does.
  claim every pub method except [grab] {
    if (old @grip) is none { @grip is none }
  }
  claim every pub method except [grab, drag, drop] { @grip == old @grip }
  // A key takes the lever only as it goes down.
  claim every pub method except [press_key] {
    every arrow in @arrows { (old @arrows).has(arrow) }
  }

spec fn has_other_pointer(holders: Holders, pointer: Int) -> Bool {
  holders.grip is some(held) and held.pointer != pointer
}

pub fn Holders.new() -> Holders {
  claim result.pull() == :off

  Holders {}
}

// If both arrows are held, the later one counts.
pub fn Holders.pull(self) -> Pull {
  claim if @grip is some(held) { result == :at(held.setting) }
  claim (result == :off) == (@grip is none and @arrows.is_empty())

  match (@grip, @arrows.last()) {
    (some(held), _) => :at(held.setting)
    (none, some(arrow)) => :easing(arrow.way, @is_shift_held)
    (none, none) => :off
  }
}

pub fn Holders.grab(edit self, pointer: Int, setting: Drive) {
  claim @grip
    == if has_other_pointer(old self, pointer) { old @grip } else { Grip { pointer, setting } }

  // The same pointer can land twice, if the page never heard it lift.
  if @grip is none or @grip?.pointer == pointer { @grip = Grip { pointer, setting } }
}

pub fn Holders.drag(edit self, pointer: Int, setting: Drive) {
  claim @pull() == if (old @grip)?.pointer == pointer { :at(setting) } else { (old self).pull() }

  if @grip?.pointer == pointer { @grip = Grip { pointer, setting } }
}

pub fn Holders.drop(edit self, pointer: Int) {
  claim @grip == if has_other_pointer(old self, pointer) { old @grip } else { none }

  if @grip?.pointer == pointer { @grip = none }
}

pub fn way_of(event: KeyEvent) -> Way? {
  match event.key {
    "ArrowUp" => Way.up
    "ArrowDown" => Way.down
    else => none
  }
}

// Which key it is, whatever it types. An on-screen keyboard's may have no code.
fn key_of(event: KeyEvent) -> Str {
  claim event.code.is_empty() or result == event.code

  if event.code.is_empty() { event.key } else { event.code }
}

pub fn Holders.press_key(edit self, event: KeyEvent) {
  claim every arrow in @arrows { (old @arrows).has(arrow) or arrow.key == key_of(event) }
  claim if event.key is "ArrowUp" | "ArrowDown" { @pull() != :off }

  @is_shift_held = event.shift
  arrow = Arrow { key: key_of(event), way: way_of(event) else return }
  if not @arrows.has(arrow) { @arrows.push(arrow) }
}

pub fn Holders.release_key(edit self, event: KeyEvent) {
  // The key that took the lever lets go of it, whatever it types by now, and other keys hold on.
  claim every arrow in @arrows { arrow.key != key_of(event) }
  claim every arrow in old @arrows {
    @arrows.has(arrow) or arrow.key == key_of(event) or event.key == "Meta"
  }

  @is_shift_held = event.shift
  @arrows.retain(arrow => arrow.key != key_of(event))

  // A Mac doesn't report a key that lifts while Command is down.
  if event.key == "Meta" { @release_arrows() }
}

pub fn Holders.release_arrows(edit self) {
  claim @arrows.is_empty()

  @arrows = []
}
