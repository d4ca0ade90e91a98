import test_tabs { BrowserTab, css, role, wait }
import ./helpers { start }

with test_tabs

fn start_on_phone(width: Int = 360, height: Int = 640) -> BrowserTab {
  tab = start()
  tab.set_frame_rate(10)
  tab.resize(width, height)
  tab
}

fn tap_with(tab: BrowserTab, finger: Int, target: Str) {
  tab.finger_down(target, 15.0, 15.0, finger: finger)
  tab.finger_up(finger: finger)
}

test "with a finger on the lever, another works the gate, Sound and Pause" {
  set_time_limit(2m)
  (width, height) = each((360, 640), (640, 360))
  tab = start_on_phone(width: width, height: height)
  tab.finger_down("Lever", 210.0, 0.0)
  tap_with(tab, 2, "Open the gate")
  wait(1s)
  expect tab.texts(css(".gate-button, .motor")) == ["Shut the gate", "Cut out"]
  tap_with(tab, 2, "Shut the gate")
  wait(1s)
  expect tab.texts(css(".gate-button, .motor")) == ["Open the gate", "Off"]

  tap_with(tab, 2, "Sound")
  wait(1s)
  expect tab.attribute("Sound", "aria-pressed") == "true"

  tap_with(tab, 2, "Pause")
  expect tab.count(role(:dialog)) == 1
  tab.finger_up()
  wait(1s)
  expect tab.count(role(:dialog)) == 1
}

test "with a finger still on Inch up, another opens the gate, and the car inches no further" {
  tab = start_on_phone()
  tab.finger_down("Inch up", 20.0, 20.0)
  wait(2s)
  tap_with(tab, 2, "Open the gate")
  wait(2s)
  expect tab.texts(css(".step, .gate-button")) == ["4 mm low", "Shut the gate"]
  tap_with(tab, 2, "Sound")
  expect tab.attribute("Sound", "aria-pressed") == "true"
}

test "while one finger drives, another's tap finds the gate locked, and leaves the lever alone" {
  tab = start_on_phone()
  tab.finger_down("Lever", 210.0, -59.0)
  wait(1s)
  tap_with(tab, 2, "Open the gate")
  wait(500ms)
  expect tab.texts(css(".advice, .gate-button, .motor"))
    == ["The gate is locked until the car has stopped.", "Open the gate", "Up"]
  expect tab.attribute("Lever", "aria-valuenow") == "50"
}
