import test_tabs { css, wait }
import ./advice { first_lesson }
import ./helpers { advice_line, calls, drawn_height_mm, drive_to, hold, let_cross, start }

with test_tabs

test "a guest is fetched and delivered, and each figure on the page follows" {
  set_time_limit(2m)
  tab = start()
  tab.set_frame_rate(10)
  wait(100ms)
  expect advice_line(tab).starts_with("Hold ↑ or drag the lever up.")
    and calls(tab) == ["3", "1 in"]
  drive_to(tab, 3)
  expect tab.attribute(css("[data-guest='Mr. Finch'] .tag"), "data-mood") == "willing"
  tab.press("space")
  wait(500ms)
  expect advice_line(tab) == "Mr. Finch gets in, and tips 10¢."
    and tab.texts(css(".coin")) == ["+10¢"]

  // He weighs 78 kg, and his hat 1 kg.
  expect tab.texts(css(".manifest b")) == ["64 kg", "79 kg"]
  expect tab.texts(css(".dials dd"))[0] == "143 kg"
  expect tab.texts(css(".manifest small")) == ["At the lever", "To the lobby · ±30 mm"]
  expect calls(tab) == ["L", "1 out"]

  tab.press("space")
  wait(2s)
  drive_to(tab, 1)
  before = drawn_height_mm(tab)
  let_cross(tab)
  wait(6s)

  // 79 kg comes off 34 m of cable, which gives 17.5 mm.
  expect drawn_height_mm(tab) - before is 17 | 18
  expect tab.texts(css(".served")) == ["1 of 5"] and tab.texts(css(".manifest b")) == ["64 kg"]
}

test "a guest refuses a step beyond their badge, and the page says which way to go" {
  set_time_limit(2m)
  tab = start()
  drive_to(tab, 3)
  hold(tab, "up", 400ms)
  wait(4s)
  expect drawn_height_mm(tab) - 6400 > 30
  tab.press("space")
  wait(3s)
  expect advice_line(tab)
    == "Too high for Mr. Finch, who takes 30 mm. Shut the gate and nudge the car down."
  expect tab.attribute(css("[data-guest='Mr. Finch'] .tag"), "data-mood") == "too_high"
  expect tab.count(css(".gauge .tolerance")) == 1 and tab.count(css(".gauge .accepted")) == 0
  expect tab.texts(css(".tips")) == ["0¢"] and tab.texts(css(".dials dd"))[0] == "64 kg"
}

test "the page says why the gate won't open, for a moment" {
  tab = start()
  hold(tab, "up", 1s)
  tab.press("space")
  expect advice_line(tab) == "The gate is locked until the car has stopped."
  wait(3s)
  tab.click("Open the gate")
  expect advice_line(tab) == "The gate is locked between floors."
  wait(3s)
  expect advice_line(tab) == first_lesson and tab.is_visible("Open the gate")
}

test "holding Space down works the gate once" {
  tab = start()
  tab.key_down("space")
  tab.key_repeat("space")
  tab.key_up("space")
  expect tab.is_visible("Shut the gate")
}

test "the sound is switched by its button or by M, plays without a fault, and is remembered" {
  tab = start()
  tab.click("Sound")
  expect tab.attribute("Sound", "aria-pressed") == "true"
  tab.press("space")
  tab.press("space")
  hold(tab, "down", 1500ms)
  expect tab.browser_messages() == []
  tab.press("m")
  tab.reload()
  tab.click("Work the shift: Breakfast")
  expect tab.attribute("Sound", "aria-pressed") == "false"
}
