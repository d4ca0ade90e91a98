// A browser makes no click of a tap that has shared the screen with another finger, so a Button
// hears those taps itself. It goes by touch events, since pointer events stop for every finger once
// one has begun to slide over the page.
import browser

// A tap may wobble by this many pixels, which is what Chromium allows a lone one.
const wobble = 15.0

// Where each finger landed, unless it has slid since.
var landings = Map<Int, (F64, F64)>()

// Whether two fingers have been down together since the screen was last clear.
var is_screen_shared = false

task follow_fingers {
  window.on_touchstart(event => land(event), capture: true, passive: true)
  window.on_touchmove(event => slide(event), capture: true, passive: true)
}

fn land(event: TouchEvent) {
  @is_screen_shared = event.touches.size > 1
  if not @is_screen_shared { @landings.clear() }
  for touch in event.changed_touches {
    @landings[touch.identifier] = (touch.client_x, touch.client_y)
  }
}

fn slide(event: TouchEvent) {
  for touch in event.changed_touches {
    (x, y) = @landings.get(touch.identifier) else continue
    if (touch.client_x - x).hypot(touch.client_y - y) > wobble {
      _ = @landings.swap_remove(touch.identifier)
    }
  }
}

pub view Button(on.press, children: view(), ...button) {
  fn lift(event: TouchEvent) {
    if not @is_screen_shared { return }

    // If any browser would click after all, the tap mustn't count twice.
    if event.cancelable { event.prevent_default() }

    // Fingers that lift together are all listed, wherever they were.
    for touch in event.changed_touches {
      if touch.target == event.target and @landings.has(touch.identifier) { on.press() }
    }
  }

  <button on.click={on.press()} on.mount={element.on_touchend(event => lift(event))} ...>
    children()
  </button>
}
