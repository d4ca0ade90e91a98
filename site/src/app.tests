import test_tabs { css, open_tab, wait }
import ./helpers { drawn_height_mm, hold }

with test_tabs

test "an arrow key drives the car, and letting go stops it" {
  tab = open_tab("/")

  // The operator's 64 kg stretch 34 m of cable by 14 mm.
  expect drawn_height_mm(tab) == -14
  hold(tab, "up", 2s)
  wait(8s)
  stopped_at = drawn_height_mm(tab)
  expect stopped_at > 2000
  wait(1s)
  expect drawn_height_mm(tab) == stopped_at
  hold(tab, "down", 1s)
  expect drawn_height_mm(tab) < stopped_at - 100
}

test "the motor doesn't drive the car while the gate is open" {
  tab = open_tab("/")
  tab.press("space")
  hold(tab, "up", 2s)
  expect drawn_height_mm(tab) == -14
  tab.press("space")
  hold(tab, "up", 2s)
  expect drawn_height_mm(tab) > 500
}

test "a waiting guest shows their tolerance and their floor" {
  tab = open_tab("/")
  wait(1s)
  expect tab.texts(css(".tag text")) == ["±30 mm", "L"]
}
