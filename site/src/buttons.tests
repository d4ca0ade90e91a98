import test_tabs { BrowserTab, css, role, wait }
import ./helpers { Switch, setting, start, touch_lever }

with test_tabs

fn start_on_phone(width: Int = 360, height: Int = 640) -> BrowserTab {
  tab = start()
  tab.set_frame_rate(10)
  tab.resize(width, height)
  tab
}

fn tap_with(tab: BrowserTab, finger: Int, target: Str) {
  tab.finger_down(target, 15.0, 15.0, finger: finger)
  tab.finger_up(finger: finger)
}

test "with a finger on the lever, another works the gate, Sound and Pause" {
  set_time_limit(2m)
  (width, height) = each((360, 640), (640, 360))
  tab = start_on_phone(width: width, height: height)
  touch_lever(tab, 0)
  tap_with(tab, 2, "Open the gate")
  wait(1s)
  expect tab.texts(css(".gate-button, .motor")) == ["Shut the gate", "Cut out"]
  tap_with(tab, 2, "Shut the gate")
  wait(1s)
  expect tab.texts(css(".gate-button, .motor")) == ["Open the gate", "Off"]

  tap_with(tab, 2, "Sound")
  wait(1s)
  expect tab.attribute("Sound", "aria-pressed") == "true"

  tap_with(tab, 2, "Pause")
  expect tab.count(role(:dialog)) == 1
  tab.finger_up()
  wait(1s)
  expect tab.count(role(:dialog)) == 1
}

test "with a finger still on Inch up, another opens the gate, and the car inches no further" {
  set_time_limit(2m)
  tab = start_on_phone()
  tab.finger_down("Inch up", 20.0, 20.0)
  wait(2s)
  tap_with(tab, 2, "Open the gate")
  wait(2s)
  expect tab.texts(css(".step, .gate-button")) == ["4 mm low", "Shut the gate"]
  tap_with(tab, 2, "Sound")
  expect tab.attribute("Sound", "aria-pressed") == "true"
}

test "while one finger drives, another's tap finds the gate locked, and leaves the lever alone" {
  set_time_limit(2m)
  tab = start_on_phone()
  touch_lever(tab, 50)
  wait(1s)
  tap_with(tab, 2, "Open the gate")
  wait(500ms)
  expect tab.texts(css(".advice, .gate-button, .motor"))
    == ["The gate is locked until the car has stopped.", "Open the gate", "Up"]
  expect setting(tab) == 50
}

// The switches that are on, once any late click has come, so two presses of one show as none. This
// then puts them all back.
fn take_switched(tab: BrowserTab) -> List<Switch> {
  wait(600ms)
  var found = List<Switch>()
  if tab.count(role(:dialog)) == 1 {
    found.push(:pause)
    tab.press("escape")
  }

  if tab.is_visible("Shut the gate") {
    found.push(:gate)
    tab.press("space")
  }

  if tab.attribute("Sound", "aria-pressed") == "true" {
    found.push(:sound)
    tab.press("m")
  }

  found
}

type LonePress = tap | click | enter

test "a tap with no other finger down, a click and Enter each count once" {
  set_time_limit(2m)
  switch = each(Switch.all)
  tab = start_on_phone()
  for press in LonePress.all {
    match press {
      :tap => tab.tap(css(switch.button))
      :click => tab.click(css(switch.button))
      :enter => tab.press_in(css(switch.button), "enter")
    }

    expect take_switched(tab) == [switch]
  }
}

type Place = lever | scene | sliding_on_scene

fn land_on(tab: BrowserTab, place: Place) {
  if place == :lever { return touch_lever(tab, 0) }
  tab.finger_down(css(".stage"), 50.0, 50.0)
  if place == :sliding_on_scene { tab.finger_move(css(".stage"), 50.0, 120.0) }
}

test "a tap counts once wherever another finger is, whichever lands first and lifts first" {
  set_time_limit(2m)
  switch = each(Switch.all)
  tab = start_on_phone()
  for place in Place.all {
    for (lands_first, lifts_first) in [(false, true), (false, false), (true, true), (true, false)] {
      // A slide beside a finger that's already down would be a pinch.
      if lands_first and place == :sliding_on_scene { continue }
      if not lands_first { land_on(tab, place) }
      tab.finger_down(css(switch.button), 15.0, 15.0, finger: 2)
      if lands_first { land_on(tab, place) }
      for finger in if lifts_first { [2, 1] } else { [1, 2] } { tab.finger_up(finger: finger) }
      expect take_switched(tab) == [switch]
    }
  }
}

test "a touch may wobble, but isn't a tap if it slides or is interrupted, with or without another" {
  set_time_limit(2m)
  switch = each(Switch.all)
  tab = start_on_phone()
  for has_company in [false, true] {
    for (slide, is_interrupted) in [(20.0, false), (0.0, true), (8.0, false)] {
      if has_company { land_on(tab, :lever) }
      tab.finger_down(css(switch.button), 15.0, 15.0, finger: 2)
      tab.finger_move(css(switch.button), 15.0, 15.0 + slide, finger: 2)
      tab.finger_move(css(switch.button), 15.0, 15.0, finger: 2)
      if is_interrupted { tab.cancel_touch() } else { tab.finger_up(finger: 2) }
      if has_company and not is_interrupted { tab.finger_up() }
      expect take_switched(tab) == if slide == 8.0 { [switch] } else { [] }
    }
  }
}

test "two buttons that are tapped together both count, but the gate's not once the game is paused" {
  set_time_limit(2m)
  tab = start_on_phone()
  for (first, second) in [(Switch.gate, Switch.sound), (:gate, :pause), (:pause, :gate)] {
    tab.finger_down(css(first.button), 15.0, 15.0)
    tab.finger_down(css(second.button), 15.0, 15.0, finger: 2)
    tab.finger_up()
    tab.finger_up(finger: 2)
    switched = take_switched(tab)
    expect switched.has(first) and switched.has(second) == (first != :pause)
  }
}

test "a second finger also works the pause's buttons" {
  set_time_limit(2m)
  tab = start_on_phone()
  land_on(tab, :lever)
  for label in ["Pause", "Carry on", "Pause", "End the shift"] {
    tap_with(tab, 2, label)
    wait(600ms)
    expect tab.count(role(:dialog)) == if label == "Pause" { 1 } else { 0 }
  }

  expect tab.count(css(".report")) == 1
}
