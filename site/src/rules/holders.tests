// The keys on the pad are arrows if Shift and Num Lock are both on or off.
table Key  | code: Str   | plain: Str  | shifted: Str {
  up       | "ArrowUp"   | "ArrowUp"   | "ArrowUp"
  down     | "ArrowDown" | "ArrowDown" | "ArrowDown"
  pad_8    | "Numpad8"   | "8"         | "ArrowUp"
  pad_2    | "Numpad2"   | "2"         | "ArrowDown"
  top_8    | "Digit8"    | "8"         | "*"
  shift    | "ShiftLeft" | "Shift"     | "Shift"
  num_lock | "NumLock"   | "NumLock"   | "NumLock"
}

// A key that's pressed while it's down is repeating. One that lifts unpressed was down beforehand.
type Stroke = press(Key) | lift(Key)

data Keyboard { down: Set<Key> = Set(), is_num_locked: Bool = true }

fn Keyboard.event_for(self, key: Key) -> KeyEvent {
  shift = @down.has(:shift)
  is_shifted = if key is :pad_8 | :pad_2 { shift == @is_num_locked } else { shift }
  KeyEvent { code: key.code, key: if is_shifted { key.shifted } else { key.plain }, shift }
}

test "the lever follows the latest key to go down as an arrow, of those that are still down" (
  strokes: List<Stroke>,
) {
  var holders = Holders(), keyboard = Keyboard {}, driving = List<Key>()
  for stroke in strokes + Key.all.reversed().map(key => Stroke.lift(key)) {
    match stroke {
      :press(key) => {
        if key == :num_lock { keyboard.is_num_locked = not keyboard.is_num_locked }
        keyboard.down.add(key)
        event = keyboard.event_for(key)
        holders.press_key(event)
        if event.key.starts_with("Arrow") and not driving.has(key) { driving.push(key) }
      }
      :lift(key) => {
        _ = keyboard.down.swap_remove(key)
        holders.release_key(keyboard.event_for(key))
        driving.retain(other => other != key)
      }
    }

    expect holders.pull() == match driving.last() {
      some(key) => :easing(if key is :up | :pad_8 { :up } else { :down }, keyboard.down.has(:shift))
      none => :off
    }
  }
}

test "keys that come with no code are told apart by what they type" {
  var holders = Holders()
  holders.press_key(KeyEvent { key: "ArrowUp" })
  holders.press_key(KeyEvent { key: "ArrowDown" })
  expect holders.pull() == :easing(:down, false)
  holders.release_key(KeyEvent { key: "ArrowDown" })
  expect holders.pull() == :easing(:up, false)
}

test "an arrow that a Mac never reports lifting, under Command, lets go with Command" {
  var holders = Holders()
  holders.press_key(KeyEvent { code: "ArrowUp", key: "ArrowUp" })
  holders.press_key(KeyEvent { code: "MetaLeft", key: "Meta", meta: true })
  expect holders.pull() == :easing(:up, false)
  holders.release_key(KeyEvent { code: "MetaLeft", key: "Meta" })
  expect holders.pull() == :off
}
