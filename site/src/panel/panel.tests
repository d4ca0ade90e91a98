import test_tabs { css, wait }
import ../helpers {
  attributes, drawn_height_mm, hold, motor, point_at_lever, setting, start, touch_lever,
}

with test_tabs

test "the gauge and the dials read the car as it starts" {
  tab = start()
  expect tab.texts(css(".gauge p > *")) == ["Lobby", "14 mm low"]
  expect tab.texts(css(".dials dd")) == ["64 kg", "20 °C", "Off"]

  // 140 × asinh(14 / 8) / asinh(1600 / 8) is 31.0, and down the picture is positive.
  expect tab.attribute(css(".car-sill"), "transform") == "translate(0 31)"
}

test "the gauge draws each tolerance to scale, and lights those that the step is within" {
  tab = start(title: "The gala")
  wait(100ms)

  // 140 × asinh(mm / 8) / asinh(1600 / 8) is 38.5 for Big Sal's 20 mm, and 56.7 for the
  // Maestro's 45.
  expect attributes(tab, ".gauge .tolerance[x='74']", ["y", "height"]) == ["-38.5", "77"]
  expect attributes(tab, ".gauge .tolerance[x='91']", ["y", "height"]) == ["-56.7", "113.4"]
  expect tab.count(css(".gauge .accepted")) == 2
  hold(tab, "down", 240ms)
  wait(6s)
  expect -45 < drawn_height_mm(tab) < -20 and tab.count(css(".gauge .accepted")) == 1
}

test "the dials show the motor, the interlock and a brake that has been used hard" {
  tab = start()
  tab.click("Open the gate")
  tab.key_down("up")
  wait(1s)
  expect motor(tab) == "Cut out" and setting(tab) == 100
  tab.click("Shut the gate")
  wait(3s)
  expect motor(tab) == "Up"
  tab.key_up("up")
  wait(2s)
  celsius = tab.texts(css(".dials dd"))[1].replace(" °C", "").to_int() else 0
  expect 50 <= celsius <= 70
}

test "Shift holds the lever at slow, and the later of two arrows counts" {
  tab = start()
  tab.key_down("up")
  wait(1s)
  tab.key_down("shift")
  wait(100ms)
  expect setting(tab) == 32
  tab.key_down("down")
  wait(1s)
  expect setting(tab) == -32
  tab.key_up("down")
  tab.key_up("shift")
  wait(1s)
  expect setting(tab) == 100
}

test "the lever follows a dragging pointer, and springs back when it's let go" {
  tab = start()
  point_at_lever(tab, 102)
  wait(100ms)
  expect setting(tab) == 0
  tab.pointer_down()
  wait(1s)
  expect setting(tab) == 100 and drawn_height_mm(tab) > 500
  point_at_lever(tab, -50)
  wait(100ms)
  expect setting(tab) == -50
  tab.pointer_up()
  wait(100ms)
  expect setting(tab) == 0
}

test "a touch that the browser cancels puts the brake on" {
  tab = start()
  touch_lever(tab, 110)
  wait(100ms)
  expect setting(tab) == 100
  tab.cancel_touch()
  wait(100ms)
  expect setting(tab) == 0
}

test "the chalk mark is drawn where the car then stops" {
  tab = start()
  expect tab.count(css(".scene .chalk")) == 0
  hold(tab, "up", 2s)
  mark = helpers.drawn_mm(tab, ".scene .chalk")
  expect mark > drawn_height_mm(tab) + 1000
  wait(9s)
  expect (drawn_height_mm(tab) - mark).abs() <= 2
}
