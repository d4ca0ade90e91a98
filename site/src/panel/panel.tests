import test_tabs { css, wait }
import ../helpers {
  drawn_height_mm, hold, motor, point_at_lever, setting, settled_step, start, start_full_house,
  touch_lever,
}

with test_tabs

test "the gauge and the dials read the car as it starts" {
  tab = start()
  expect tab.texts(css(".gauge p > *")) == ["Lobby", "14 mm low"]
  expect tab.texts(css(".dials dd")) == ["64 kg", "20 °C", "Off"]

  // 140 × asinh(14 / 8) / asinh(1600 / 8) is 31.0, and down the picture is positive.
  expect tab.attribute(css(".car-sill"), "transform") == "translate(0 31)"
}

test "the dials show the motor, the interlock and a brake that has been used hard" {
  tab = start()
  tab.click("Open the gate")
  tab.key_down("up")
  wait(1s)
  expect motor(tab) == "Cut out" and setting(tab) == 100
  tab.click("Shut the gate")
  wait(3s)
  expect motor(tab) == "Up"
  tab.key_up("up")
  wait(2s)
  celsius = tab.texts(css(".dials dd"))[1].replace(" °C", "").to_int() else 0
  expect 50 <= celsius <= 70
}

type SmallMove = tap | inch

test "a tap or an inch shows on the brake's dial in Full house, and not in Breakfast" {
  is_full_house = each(true, false)
  tab = if is_full_house { start_full_house(42) } else { start() }
  match each(SmallMove.all) {
    :tap => hold(tab, "up", 100ms)
    :inch => tab.click("Inch up")
  }

  var readings = List<Text>()
  for _ in 0..50 {
    reading = tab.texts(css(".dials dd"))[1]
    if readings.last() != reading { readings.push(reading) }
    wait(20ms)
  }

  expect readings.join(", ") == if is_full_house { "20 °C, 32 °C, 31 °C" } else { "20 °C" }
}

test "Shift holds the lever at slow, and the later of two arrows counts" {
  tab = start()
  tab.key_down("up")
  wait(1s)
  tab.key_down("shift")
  wait(100ms)
  expect setting(tab) == 32
  tab.key_down("down")
  wait(1s)
  expect setting(tab) == -32
  tab.key_up("down")
  tab.key_up("shift")
  wait(1s)
  expect setting(tab) == 100
}

test "the lever follows a dragging pointer, and springs back when it's let go" {
  tab = start()
  point_at_lever(tab, 102)
  wait(100ms)
  expect setting(tab) == 0
  tab.pointer_down()
  wait(1s)
  expect setting(tab) == 100 and drawn_height_mm(tab) > 500
  point_at_lever(tab, -50)
  wait(100ms)
  expect setting(tab) == -50
  tab.pointer_up()
  wait(100ms)
  expect setting(tab) == 0
}

test "a touch that the browser cancels puts the brake on" {
  tab = start()
  touch_lever(tab, 110)
  wait(100ms)
  expect setting(tab) == 100
  tab.cancel_touch()
  wait(100ms)
  expect setting(tab) == 0
}

test "the chalk mark is drawn where the car then stops" {
  tab = start()
  expect tab.count(css(".scene .chalk")) == 0
  hold(tab, "up", 2s)
  mark = helpers.drawn_mm(tab, ".scene .chalk")
  expect mark > drawn_height_mm(tab) + 1000
  wait(9s)
  expect (drawn_height_mm(tab) - mark).abs() <= 2
}

test "the buttons inch the car as W and S do, and each is lit until its inch is over" {
  tab = start()
  for (label, reading) in [
    ("Inch up", "4 mm low"), ("Inch up", "6 mm high"), ("Inch down", "4 mm low"),
  ] {
    tab.click(label)
    expect tab.texts(css(".unfinished")) == [label]
    expect settled_step(tab) == reading and tab.count(css(".unfinished")) == 0
  }
}

type Presser = mouse | finger | enter

test "a button that's held down by the mouse, a finger or Enter inches the car once" {
  tab = start()
  tab.set_frame_rate(10)
  match each(Presser.all) {
    :mouse => {
      tab.point_at("Inch up", 20.0, 20.0)
      tab.pointer_down()
      expect settled_step(tab) == "4 mm low"
      tab.pointer_up()
    }
    :finger => {
      tab.finger_down("Inch up", 20.0, 20.0)
      expect settled_step(tab) == "4 mm low"
      tab.finger_up()
    }
    :enter => {
      tab.focus("Inch up")
      tab.key_down("enter")
      expect settled_step(tab) == "4 mm low"
      tab.key_repeat("enter")
      tab.key_up("enter")
    }
  }

  expect settled_step(tab) == "4 mm low"
}

test "a button does nothing while another finger holds the lever, even at the brake" {
  tab = start()
  tab.set_frame_rate(10)
  touch_lever(tab, 0)
  tab.finger_down("Inch up", 20.0, 20.0, finger: 2)
  tab.finger_up()
  wait(200ms)
  tab.finger_up(finger: 2)
  expect settled_step(tab) == "14 mm low"
}

test "Space works the gate, and not the inch's button that has the focus" {
  tab = start()
  tab.focus("Inch up")
  tab.press("space")
  expect settled_step(tab) == "14 mm low" and tab.is_visible("Shut the gate")
}

test "at a buffer an inch stops short, and another leaves the motor's dial off" {
  tab = start()
  hold(tab, "down", 2s)
  wait(200ms)
  for _ in 0..2 {
    hold(tab, "up", 100ms)
    wait(500ms)
  }

  // The hoist is now 4 mm above the buffer, where the car would hang 614 mm low.
  wait(6s)
  expect settled_step(tab) == "610 mm low"
  tab.click("Inch down")
  expect settled_step(tab) == "614 mm low"
  tab.click("Inch down")
  for _ in 0..30 {
    expect tab.texts(css(".motor, .step")) == ["614 mm low", "Off"]
    wait(20ms)
  }

  tab.click("Inch up")
  expect settled_step(tab) == "604 mm low"
}

test "on a desktop and a phone, both buttons are in view and in the clear, and take a touch" {
  set_time_limit(2m)
  (width, height) = each((1280, 800), (360, 640), (640, 360))
  tab = start()
  tab.set_frame_rate(10)
  tab.resize(width, height)
  others = tab.bounding_boxes(css(".quadrant, .gauge, .dials, .gate-button, .tower, .stage"))
  expect others.size == 6
  expect not tab.bounding_box("Inch up").overlaps(tab.bounding_box("Inch down"))
  for (label, reading) in [("Inch up", "4 mm low"), ("Inch down", "14 mm low")] {
    box = tab.bounding_box(label)
    expect box.width >= 32.0 and 0.0 <= box.x <= F64(width) - box.width
    expect box.height >= 32.0 and 0.0 <= box.y <= F64(height) - box.height
    expect not others.any(other => other.overlaps(box))
    tab.tap(label)
    expect settled_step(tab) == reading
  }

  expect not tab.overflows_horizontally(css(".inch, .gate-button"))
}
