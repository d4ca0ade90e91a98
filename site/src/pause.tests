import test_tabs { css, role, wait }
import ./helpers { controls, drawn_height_mm, raise_notice, setting, start, touch_lever }

with test_tabs

test "a pause freezes the car, and carrying on finds the lever let go" {
  tab = start()
  tab.key_down("up")
  wait(2s)
  tab.press("escape")
  tab.key_up("up")
  paused_at = drawn_height_mm(tab)
  wait(3s)
  expect tab.count(role(:dialog)) == 1 and drawn_height_mm(tab) == paused_at
  tab.click("Carry on")
  wait(200ms)
  expect drawn_height_mm(tab) > paused_at and setting(tab) == 0
}

test "Escape pauses a car that's crawling up to a floor" {
  tab = start()
  tab.key_down("up")
  tab.key_down("shift")
  wait(1s)
  tab.press("escape")
  expect tab.count(role(:dialog)) == 1
}

test "holding Escape down leaves the game paused, and pressing it again carries on" {
  tab = start()
  tab.key_down("escape")
  wait(500ms)
  tab.key_repeat("escape")
  tab.key_up("escape")
  expect tab.count(role(:dialog)) == 1
  tab.press("escape")
  expect tab.count(role(:dialog)) == 0
}

test "Escape pauses while the Pause button's tooltip is showing, and again after carrying on" {
  tab = start(title: "The gala")
  patience = css("[data-guest='The Maestro'] .tag text")
  tab.hover("Pause")
  wait(1s)
  expect tab.count(role(:tooltip)) == 1
  at_press = tab.texts(patience)
  tab.press("escape")
  wait(5s)
  expect tab.count(role(:dialog)) == 1
  expect at_press.last() == "0:44" and tab.texts(patience) == at_press

  tab.press("escape")
  wait(1s)
  expect tab.count(role(:dialog)) == 0 and tab.texts(patience).last() == "0:43"
  tab.press("escape")
  expect tab.count(role(:dialog)) == 1
}

test "holding Escape pauses for good while the focus shows the Sound button's tooltip" {
  tab = start()
  tab.click("Sound")
  tab.hover(css(".stage"))
  tab.press("w")
  wait(1s)
  tab.key_down("escape")
  for _ in 0..3 {
    wait(500ms)
    expect tab.count(role(:dialog)) == 1
    tab.key_repeat("escape")
  }

  tab.key_up("escape")
  wait(1s)
  expect tab.count(role(:dialog)) == 1
}

test "each press of Escape pauses or carries on, whatever is pointed at or has the focus" {
  set_time_limit(2m)
  tab = start()
  tab.set_frame_rate(10)
  raise_notice(tab)
  expect tab.count(css("button, [tabindex='0']")) == controls.size
  focused = each(controls)
  for pointed_at in controls {
    for delay in [100ms, 1s] {
      tab.hover(css(".stage"))
      tab.focus(focused)
      tab.hover(pointed_at)
      wait(delay)
      tab.press("escape")
      wait(1s)
      expect tab.count(role(:dialog)) == 1
      tab.press("escape")
      expect tab.count(role(:dialog)) == 0
    }
  }
}

test "leaving the window pauses the shift" {
  tab = start()
  tab.hide()
  tab.show()
  expect tab.count(role(:dialog)) == 1
}

test "Space works the gate, and not the button that last had the focus" {
  tab = start()
  tab.click("Pause")
  tab.press("escape")
  tab.press("space")
  expect tab.count(role(:dialog)) == 0 and tab.is_visible("Shut the gate")
  tab.click("Shut the gate")
  tab.press("shift+space")
  expect tab.is_visible("Shut the gate")
}

test "a finger that was on the lever when a shift ended doesn't drive the next one" {
  tab = start()
  touch_lever(tab, 102)
  wait(300ms)
  tab.press("escape")
  tab.press_in("End the shift", "enter")
  tab.finger_up()
  tab.click("Work it again")
  wait(500ms)
  expect drawn_height_mm(tab) == -14
}
