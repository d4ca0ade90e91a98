import test_tabs { css, wait }
import ./helpers {
  Switch, advice_line, drawn_gate_cm, drawn_height_mm, drive_to, end_shift, hold, let_cross, motor,
  settled_step, start, step,
}

with test_tabs

test "the README's example earns a first tip, as it's shown there" {
  tab = start(title: "The gala")
  wait(100ms)
  expect tab.texts(css("[data-guest='Big Sal'] .tolerance")) == ["±20 mm"]
  expect step(tab) == "14 mm low"
  tab.press("w")
  expect settled_step(tab) == "4 mm low"
  tab.press("space")
  wait(500ms)
  expect advice_line(tab) == "Big Sal gets in, and tips 34¢."
}

test "an arrow key drives the car, and letting go stops it" {
  tab = start()

  // The operator's 64 kg stretch 34 m of cable by 14 mm.
  expect drawn_height_mm(tab) == -14
  hold(tab, "up", 2s)
  wait(8s)
  stopped_at = drawn_height_mm(tab)
  expect stopped_at > 2000
  wait(1s)
  expect drawn_height_mm(tab) == stopped_at
  hold(tab, "down", 1s)
  expect drawn_height_mm(tab) < stopped_at - 100
}

test "the motor doesn't drive the car while the gate is open" {
  tab = start()
  tab.press("space")
  hold(tab, "up", 2s)
  expect drawn_height_mm(tab) == -14
  tab.press("space")
  hold(tab, "up", 2s)
  expect drawn_height_mm(tab) > 500
}

test "with the lever held, the car isn't drawn moving until the gate is drawn fully shut" {
  tab = start()
  expect drawn_gate_cm(tab) == 261
  tab.press("space")
  tab.key_down("up")
  wait(1s)
  expect drawn_gate_cm(tab) == 12

  tab.press("space")
  var frames = 0
  while drawn_gate_cm(tab) < 261 {
    expect drawn_height_mm(tab) == -14 and motor(tab) == "Cut out"
    frames += 1
    wait(20ms)
  }

  // The gate takes 360 ms.
  expect frames is 18 | 19
  wait(500ms)
  expect drawn_height_mm(tab) > 50
}

// W and S are left out, since they do nothing while the lever is held.
test "each shortcut works whichever of the lever's keys are down" {
  set_time_limit(2m)
  switch = each(Switch.all)
  tab = start()
  held = each("", "up", "shift", "shift up")
  for key in held.words() { tab.key_down(key) }
  expect tab.count(css(switch.effect)) == 0
  tab.press(switch.key)
  expect tab.count(css(switch.effect)) == 1
}

test "each shortcut acts once, however long its key is held" {
  switch = each(Switch.all)
  tab = start()
  tab.key_down(switch.key)
  for _ in 0..4 {
    wait(500ms)
    expect tab.count(css(switch.effect)) == 1
    tab.key_repeat(switch.key)
  }

  tab.key_up(switch.key)
  expect tab.count(css(switch.effect)) == 1
}

test "a waiting guest shows their tolerance, their floor and their patience" {
  tab = start()
  wait(1500ms)
  expect tab.texts(css(".tag text")) == ["±30 mm", "L", "1:29"]
}

fn cents(text: Str) -> Int {
  text.replace("$", "").replace(".", "").replace("¢", "").to_int() else panic("that isn't money")
}

test "a whole shift ends in a report that has every approach beside its tip" {
  set_time_limit(5m)
  tab = start()
  tab.set_frame_rate(10)
  for (floor, guests) in [(3, 1), (1, 1), (6, 2), (4, 1), (2, 2), (1, 1), (1, 1), (8, 1)] {
    drive_to(tab, floor)
    let_cross(tab, guests: guests)
  }

  expect tab.texts(css(".summary")) == ["5 of 5 guests delivered, in 7 approaches."]
  expect tab.texts(css(".approach h2")) == [
    "1. Floor 3", "2. Lobby", "3. Floor 6", "4. Floor 4", "5. Floor 2", "6. Lobby", "7. Floor 8",
  ]

  // The car rises too far for Lady Plume when Mr. Dash gets out, so the lobby takes a second try.
  facts = tab.texts(css(".facts")).map(line => line.split_text(" · ").list().map(part => "{part}"))
  expect facts.map(parts => parts[1])
    == ["64 kg", "143 kg", "64 kg", "153 kg", "243 kg", "154 kg", "129 kg"]

  expect facts.filter_map(parts => parts.get(3)) == ["2 tries"]
  expect tab.texts(css(".approach:nth-child(6) .receipt b")) == ["Mr. Dash out", "Lady Plume in"]
  expect tab.count(css(".chart polyline")) == 7 and tab.count(css(".chart circle")) == 10
  expect tab.count(css(".approach:nth-child(6) .open")) == 2

  // Mr. Finch was met dead level, and let out dead level in good time.
  tips = tab.texts(css(".tip")).map(cents)
  expect tips[..2] == [10, 20]
  for i, tip in tips {
    lines = tab.texts(css(".approach:nth-child({i + 1}) .receipt span"))
    expect lines.sum(line => cents(line.cut(' ').0)) == tip
  }

  expect tab.texts(css(".total")).map(cents) == [tips.sum()]

  // What was lost makes the takings up to Breakfast's $2.10, and each total is its lines' sum.
  totals = tab.texts(css(".losses dd")).map(cents)
  expect tips.sum() + totals.sum() == 210
  for i, cause in ["the step", "delay", "spilled tea"] {
    expect tab.texts(css(".lost", showing: cause)).sum(line => cents(line.cut(' ').0)) == totals[i]
  }

  tab.click("Next shift: Checkout")
  expect tab.texts(css(".served, .tips")) == ["0 of 8", "0¢"]
}

test "each screen fits a phone, and the controls stay in reach either way up" {
  (width, height) = each((360, 640), (667, 375))
  tab = start()
  tab.resize(width, height)
  for control in ["Lever", "Open the gate", "Pause"] {
    box = tab.bounding_box(control)
    expect box.x + box.width <= F64(width) and box.y + box.height <= F64(height)
  }

  tab.press("space")
  wait(500ms)
  end_shift(tab)
  expect not tab.overflows_horizontally(css("html"))
  tab.click("All shifts")
  expect not tab.overflows_horizontally(css("html"))
}

test "random clicks and keys never break the page" {
  set_time_limit(2m)
  start().run_random_steps(40)
}
