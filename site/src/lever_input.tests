import test_tabs { css, wait }
import ./helpers {
  controls, drawn_height_mm, point_at_lever, raise_notice, setting, settled_setting, slide_lever,
  start, touch_lever,
}

with test_tabs

test "a second finger that brushes the lever leaves it to the first" {
  set_time_limit(2m)
  tab = start()
  tab.set_frame_rate(10)
  touch_lever(tab, 33)
  touch_lever(tab, -85, finger: 2)
  expect settled_setting(tab) == 33
  slide_lever(tab, -40, finger: 2, sideways: -20.0)
  expect settled_setting(tab) == 33
  tab.finger_up(finger: 2)
  expect settled_setting(tab) == 33
  slide_lever(tab, 67)
  expect settled_setting(tab) == 67

  slide_lever(tab, 0)
  wait(9s)
  stopped_at = drawn_height_mm(tab)
  tab.finger_down("Inch up", 20.0, 20.0, finger: 2)
  tab.finger_up(finger: 2)
  wait(4s)
  expect drawn_height_mm(tab) == stopped_at and tab.count(css(".unfinished")) == 0
}

test "a second finger doesn't inherit the lever, but has it if it lands again" {
  set_time_limit(2m)
  tab = start()
  tab.set_frame_rate(10)
  touch_lever(tab, 50)
  touch_lever(tab, -85, finger: 2)
  tab.finger_up()
  expect settled_setting(tab) == 0
  slide_lever(tab, -40, finger: 2)
  expect settled_setting(tab) == 0
  tab.finger_up(finger: 2)
  touch_lever(tab, -85, finger: 2)
  expect settled_setting(tab) == -85
}

type Break = interruption | pause

test "an interruption or a pause frees the lever for the next finger" {
  set_time_limit(2m)
  tab = start()
  tab.set_frame_rate(10)
  touch_lever(tab, 50)
  match each(Break.all) {
    :interruption => tab.cancel_touch()
    :pause => {
      tab.press("escape")
      tab.press("escape")
      slide_lever(tab, 80)
    }
  }

  expect settled_setting(tab) == 0
  touch_lever(tab, -50, finger: 2)
  expect settled_setting(tab) == -50
}

test "a finger and the mouse don't take the lever from each other" {
  set_time_limit(2m)
  tab = start()
  tab.set_frame_rate(10)
  point_at_lever(tab, 50)
  tab.pointer_down()
  touch_lever(tab, -50)
  expect settled_setting(tab) == 50
  tab.finger_up()
  expect settled_setting(tab) == 50
  tab.pointer_up()

  touch_lever(tab, -50)
  tab.pointer_down()
  expect settled_setting(tab) == -50
  tab.pointer_up()
  expect settled_setting(tab) == -50
}

test "an arrow lets go of the lever wherever the focus has gone since" {
  set_time_limit(2m)
  tab = start()
  raise_notice(tab)
  for control in controls {
    tab.focus("Lever")
    tab.key_down("up")
    expect settled_setting(tab) != 0
    tab.focus(control)
    tab.key_up("up")
    expect settled_setting(tab) == 0
  }
}

test "the context menu lets go of an arrow, since it would hide that key's lifting" {
  tab = start()
  tab.key_down("up")
  expect settled_setting(tab) != 0
  tab.right_click(css(".stage"))
  expect settled_setting(tab) == 0
}

test "the mouse takes the lever from a held arrow, which then eases it out afresh" {
  tab = start()
  tab.key_down("up")
  wait(1s)
  expect setting(tab) == 100
  point_at_lever(tab, -50)
  tab.pointer_down()
  expect settled_setting(tab) == -50

  // The first notch is 10%, and a frame adds up to two more.
  tab.pointer_up()
  wait(20ms)
  expect setting(tab) is some(10..=12)
  wait(980ms)
  expect setting(tab) == 100
  tab.key_up("up")
  expect settled_setting(tab) == 0
}
