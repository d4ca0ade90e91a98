// Inching, by W and S and by the two buttons.
import test_tabs { BrowserTab, css, wait }
import ./helpers {
  drawn_gate_cm, drawn_height_mm, drive_to, end_shift, hold, motor, settled_step, start, step,
  touch_lever,
}

with test_tabs

test "W and S each move the car 10 mm within a second, and leave the brake cold" {
  tab = start()
  expect step(tab) == "14 mm low"
  for (key, way, reading) in [
    ("w", "Up", "4 mm low"), ("w", "Up", "6 mm high"), ("s", "Down", "4 mm low"),
  ] {
    tab.press(key)
    wait(100ms)
    expect motor(tab) == way
    wait(900ms)

    // The chalk mark shows for as long as the hoist is moving.
    expect tab.texts(css(".dials dd")) == ["64 kg", "20 °C", "Off"]
      and tab.count(css(".chalk")) == 0
    wait(3s)
    expect step(tab) == reading
  }
}

type KeyPress = held | twice | with_shift | with_caps_lock

test "W counts once if it's held or pressed twice at once, and works with Shift or Caps Lock" {
  tab = start()
  match each(KeyPress.all) {
    :held => {
      tab.key_down("w")
      for _ in 0..6 {
        wait(500ms)
        tab.key_repeat("w")
      }

      tab.key_up("w")
    }
    :twice => {
      tab.press("w")
      wait(100ms)
      tab.press("w")
    }
    :with_shift => tab.press("shift+w")
    :with_caps_lock => tab.press("W")
  }

  expect settled_step(tab) == "4 mm low"
}

test "S does nothing, then or later, while the car is driven or the brake is still slowing it" {
  var heights = List<Int>()
  for press_at in [none, some(5), some(11)] {
    tab = start()
    tab.key_down("up")
    for tenth in 0..15 {
      if tenth == 10 { tab.key_up("up") }
      if tenth == press_at { tab.press("s") }
      wait(100ms)
    }

    wait(8s)
    heights.push(drawn_height_mm(tab))
    tab.close()
  }

  expect heights[0] > 500 and heights.all(height => height == heights[0])
}

test "W does nothing, then or later, while the lever is held against an open gate" {
  tab = start()
  tab.press("space")
  tab.key_down("up")
  wait(500ms)
  tab.press("w")
  tab.key_up("up")
  wait(2s)
  expect tab.is_visible("Shut the gate")
  tab.press("space")
  wait(2s)
  expect step(tab) == "14 mm low"
}

// Starts Breakfast, and leaves the car hanging still between the lobby and floor 2.
fn between_floors() -> BrowserTab {
  tab = start()
  hold(tab, "up", 1s)
  wait(9s)
  expect 1000 < drawn_height_mm(tab) < 2900
  tab
}

test "the lever takes over from an inch, which never comes back" {
  tab = between_floors()
  before = drawn_height_mm(tab)
  tab.press("w")
  wait(100ms)
  hold(tab, "down", 1s)
  wait(500ms)
  for _ in 0..80 {
    expect motor(tab) == "Off"
    wait(100ms)
  }

  stopped_at = drawn_height_mm(tab)
  wait(2s)
  expect stopped_at < before - 300 and drawn_height_mm(tab) == stopped_at
}

test "a pause puts an inch off, and S does nothing during it" {
  tab = between_floors()
  before = drawn_height_mm(tab)
  is_inching = each(true, false)
  if is_inching { tab.press("w") }
  wait(100ms)
  tab.press("escape")
  tab.press("s")
  wait(2s)
  expect drawn_height_mm(tab) - before <= 1
  tab.click("Carry on")
  wait(4s)
  risen = drawn_height_mm(tab) - before
  expect if is_inching { 9 <= risen <= 11 } else { risen == 0 }
}

test "an inch that's unfinished when a shift ends doesn't move the next one" {
  tab = start()
  tab.press("w")
  end_shift(tab)
  tab.click("Work it again")
  wait(2s)
  expect step(tab) == "14 mm low"
}

test "one press of W wins over Judge Amari, whether the gate is shut or open" {
  set_time_limit(2m)
  tab = start(title: "Afternoon tea")
  drive_to(tab, 9, within_mm: 0, step_mm: -15)
  is_open = each(false, true)
  if is_open { tab.press("space") }
  wait(2s)
  badge = css("[data-guest='Judge Amari'] .tag")
  expect step(tab) == "15 mm low" and tab.attribute(badge, "data-mood") == "too_low"

  tab.press("w")
  if is_open {
    expect tab.texts(css(".advice, .gate-button"))
      == ["Inching up, once the gate has shut.", "Keep it shut"]

    // He and his wheelchair weigh 108 kg.
    wait(1500ms)
    expect tab.texts(css(".manifest b, .gate-button")) == ["Shut the gate", "64 kg", "108 kg"]
  } else {
    expect tab.texts(css(".advice")) == ["Inching up."]
    wait(3s)
    expect step(tab) == "5 mm low" and tab.attribute(badge, "data-mood") == "willing"
    expect tab.is_visible("Open the gate")
  }
}

test "the buttons inch the car as W and S do, and each is lit until its inch is over" {
  tab = start()
  for (label, reading) in [
    ("Inch up", "4 mm low"), ("Inch up", "6 mm high"), ("Inch down", "4 mm low"),
  ] {
    tab.click(label)
    expect tab.texts(css(".unfinished")) == [label]
    expect settled_step(tab) == reading and tab.count(css(".unfinished")) == 0
  }
}

type Presser = mouse | finger | enter

test "a button that's held down by the mouse, a finger or Enter inches the car once" {
  tab = start()
  tab.set_frame_rate(10)
  match each(Presser.all) {
    :mouse => {
      tab.point_at("Inch up", 20.0, 20.0)
      tab.pointer_down()
      expect settled_step(tab) == "4 mm low"
      tab.pointer_up()
    }
    :finger => {
      tab.finger_down("Inch up", 20.0, 20.0)
      expect settled_step(tab) == "4 mm low"
      tab.finger_up()
    }
    :enter => {
      tab.focus("Inch up")
      tab.key_down("enter")
      expect settled_step(tab) == "4 mm low"
      tab.key_repeat("enter")
      tab.key_up("enter")
    }
  }

  expect settled_step(tab) == "4 mm low"
}

test "a button does nothing while another finger holds the lever, even at the brake" {
  tab = start()
  tab.set_frame_rate(10)
  touch_lever(tab, 0)
  tab.finger_down("Inch up", 20.0, 20.0, finger: 2)
  tab.finger_up()
  wait(200ms)
  tab.finger_up(finger: 2)
  expect settled_step(tab) == "14 mm low"
}

test "Space works the gate, and not the inch's button that has the focus" {
  tab = start()
  tab.focus("Inch up")
  tab.press("space")
  expect settled_step(tab) == "14 mm low" and tab.is_visible("Shut the gate")
}

test "at a buffer an inch stops short, and another leaves the motor's dial off" {
  tab = start()
  hold(tab, "down", 2s)
  wait(200ms)
  for _ in 0..2 {
    hold(tab, "up", 100ms)
    wait(500ms)
  }

  // The hoist is now 4 mm above the buffer, where the car would hang 614 mm low.
  wait(6s)
  expect settled_step(tab) == "610 mm low"
  tab.click("Inch down")
  expect settled_step(tab) == "614 mm low"
  tab.click("Inch down")
  for _ in 0..30 {
    expect tab.texts(css(".motor, .step")) == ["614 mm low", "Off"]
    wait(20ms)
  }

  tab.click("Inch up")
  expect settled_step(tab) == "604 mm low"
}

test "on a desktop and a phone, both buttons are in view and in the clear, and take a touch" {
  set_time_limit(2m)
  (width, height) = each((1280, 800), (360, 640), (640, 360))
  tab = start()
  tab.set_frame_rate(10)
  tab.resize(width, height)
  others = tab.bounding_boxes(css(".quadrant, .gauge, .dials, .gate-button, .tower, .stage"))
  expect others.size == 6
  expect not tab.bounding_box("Inch up").overlaps(tab.bounding_box("Inch down"))
  for (label, reading) in [("Inch up", "4 mm low"), ("Inch down", "14 mm low")] {
    box = tab.bounding_box(label)
    expect box.width >= 32.0 and 0.0 <= box.x <= F64(width) - box.width
    expect box.height >= 32.0 and 0.0 <= box.y <= F64(height) - box.height
    expect not others.any(other => other.overlaps(box))
    tab.tap(label)
    expect settled_step(tab) == reading
  }

  expect not tab.overflows_horizontally(css(".inch, .gate-button"))
}

test "Keep it shut leaves the gate shut, and the inch goes on" {
  tab = start()
  tab.press("space")
  wait(1s)
  tab.press("w")
  wait(100ms)
  tab.click("Keep it shut")
  expect tab.texts(css(".advice, .gate-button"))
    == ["Inching up, once the gate has shut.", "Open the gate"]
  expect settled_step(tab) == "4 mm low" and drawn_gate_cm(tab) == 261
  expect tab.texts(css(".gate-button, .motor")) == ["Open the gate", "Off"]
}
