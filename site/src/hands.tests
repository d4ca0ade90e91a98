import test_tabs { BrowserTab, css, wait }
import ./helpers { controls, drawn_height_mm, raise_notice, start }

with test_tabs

// The lever's height, in its drawing, for a setting.
fn y_for(setting: Int) -> F64 { F64(setting) * -1.18 }

fn setting(tab: BrowserTab) -> Int? {
  wait(200ms)
  tab.attribute("Lever", "aria-valuenow")?.to_int()
}

test "a second finger that brushes the lever leaves it to the first" {
  set_time_limit(2m)
  tab = start()
  tab.set_frame_rate(10)
  tab.finger_down("Lever", 210.0, y_for(33))
  tab.finger_down("Lever", 210.0, y_for(-85), finger: 2)
  expect setting(tab) == 33
  tab.finger_move("Lever", 190.0, y_for(-40), finger: 2)
  expect setting(tab) == 33
  tab.finger_up(finger: 2)
  expect setting(tab) == 33
  tab.finger_move("Lever", 210.0, y_for(67))
  expect setting(tab) == 67

  tab.finger_move("Lever", 210.0, 0.0)
  wait(9s)
  stopped_at = drawn_height_mm(tab)
  tab.finger_down("Inch up", 20.0, 20.0, finger: 2)
  tab.finger_up(finger: 2)
  wait(4s)
  expect drawn_height_mm(tab) == stopped_at and tab.count(css(".unfinished")) == 0
}

test "a second finger doesn't inherit the lever, but has it if it lands again" {
  set_time_limit(2m)
  tab = start()
  tab.set_frame_rate(10)
  tab.finger_down("Lever", 210.0, y_for(50))
  tab.finger_down("Lever", 210.0, y_for(-85), finger: 2)
  tab.finger_up()
  expect setting(tab) == 0
  tab.finger_move("Lever", 210.0, y_for(-40), finger: 2)
  expect setting(tab) == 0
  tab.finger_up(finger: 2)
  tab.finger_down("Lever", 210.0, y_for(-85), finger: 2)
  expect setting(tab) == -85
}

test "an interruption or a pause frees the lever for the next finger" {
  set_time_limit(2m)
  tab = start()
  tab.set_frame_rate(10)
  tab.finger_down("Lever", 210.0, y_for(50))
  if each(true, false) {
    tab.cancel_touch()
  } else {
    tab.press("escape")
    tab.press("escape")
    tab.finger_move("Lever", 210.0, y_for(80))
  }

  expect setting(tab) == 0
  tab.finger_down("Lever", 210.0, y_for(-50), finger: 2)
  expect setting(tab) == -50
}

test "a finger and the mouse don't take the lever from each other" {
  set_time_limit(2m)
  tab = start()
  tab.set_frame_rate(10)
  tab.point_at("Lever", 210.0, y_for(50))
  tab.pointer_down()
  tab.finger_down("Lever", 210.0, y_for(-50))
  expect setting(tab) == 50
  tab.finger_up()
  expect setting(tab) == 50
  tab.pointer_up()

  tab.finger_down("Lever", 210.0, y_for(-50))
  tab.pointer_down()
  expect setting(tab) == -50
  tab.pointer_up()
  expect setting(tab) == -50
}

test "an arrow lets go of the lever wherever the focus has gone since" {
  set_time_limit(2m)
  tab = start()
  raise_notice(tab)
  for control in controls {
    tab.focus("Lever")
    tab.key_down("up")
    expect setting(tab) != 0
    tab.focus(control)
    tab.key_up("up")
    expect setting(tab) == 0
  }
}

test "the context menu lets go of an arrow, since it would hide that key's lifting" {
  tab = start()
  tab.key_down("up")
  expect setting(tab) != 0
  tab.right_click(css(".stage"))
  expect setting(tab) == 0
}
