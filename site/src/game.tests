// These read back where things are drawn, and compare that with positions worked out by hand.
import test_tabs { BrowserTab, becomes_true, css, wait }
import ./helpers {
  Chosen, drawn_height_mm, drawn_mm, drive_to, end_shift, hold, let_cross, motor, settled_step,
  start, start_full_house, step,
}
import ./rules/guests { guest }

with test_tabs

fn attributes(tab: BrowserTab, selector: Str, names: [Str]) -> List<Text> {
  names.map(name => tab.attribute(css(selector), name) else "missing")
}

test "the gauge draws each tolerance to scale, and lights those that the step is within" {
  tab = start(title: "The gala")
  wait(100ms)

  // 140 × asinh(mm / 8) / asinh(1600 / 8) is 38.5 for Big Sal's 20 mm, and 56.7 for the
  // Maestro's 45.
  expect attributes(tab, ".gauge .tolerance[x='74']", ["y", "height"]) == ["-38.5", "77"]
  expect attributes(tab, ".gauge .tolerance[x='91']", ["y", "height"]) == ["-56.7", "113.4"]
  expect tab.count(css(".gauge .accepted")) == 2
  hold(tab, "down", 240ms)
  wait(6s)
  expect -45 < drawn_height_mm(tab) < -20 and tab.count(css(".gauge .accepted")) == 1
}

test "the report draws a crossing at its step, inside the guest's tolerance" {
  tab = start(title: "The gala")
  let_cross(tab)
  end_shift(tab)

  // The brake starts at 100 °C, and has just begun to cool.
  expect tab.texts(css(".facts")) == ["Opened 14 mm low · 64 kg · brake 99 °C"]

  // He misses 11 of the 17 mm that matter to him, which costs 18¢ of his 35¢.
  expect tab.texts(css(".receipt span")) == ["17¢ for 14 mm low"]
    and tab.texts(css(".tip")) == ["17¢"]
  expect tab.texts(css(".lost")) == ["18¢ lost to the step"]
    and tab.texts(css(".losses dd")) == ["18¢", "0¢", "0¢"]

  // 76 × asinh(mm / 8) / asinh(3000 / 8) is 15.2 for 14 mm, and 18.9 for 20 mm.
  expect attributes(tab, ".chart circle", ["cy"]) == ["15.2"]
  expect attributes(tab, ".chart .tolerance", ["d"])
    == ["M -4 -18.9 h 8 M 0 -18.9 V 18.9 M -4 18.9 h 8"]
}

test "a tea cart is drawn where it is, and its spill shows in the list and in the report" {
  set_time_limit(2m)
  tab = start(title: "Afternoon tea")
  tab.set_frame_rate(10)
  mabel = ".crowd > [data-guest='Mabel']"
  wait(200ms)
  expect drawn_mm(tab, mabel) == 3200

  drive_to(tab, 2)
  let_cross(tab)
  expect drawn_mm(tab, mabel) == drawn_height_mm(tab)
  expect tab.texts(css(".manifest small"))[1] == "To floor 7 · ±18 mm · 100% of the tea"

  // The brake takes about 0.85 s to bring 2.55 m/s down to 0.8, and each second spills the pot.
  hold(tab, "up", 4s)
  wait(3s)
  left = tab.texts(css(".manifest small"))[1].split_text(" · ").list()[2].cut('%').0.to_int() else 0
  expect 10 <= left <= 20

  drive_to(tab, 7)
  style = attributes(tab, ".tower .car", ["style"])[0]
  percent = style.cut(':').1?.cut('%').0.trim().to_float() else 0.0
  expect percent.is_near(60.0, 0.02)
  let_cross(tab)
  expect drawn_mm(tab, mabel) == 19_200
  end_shift(tab)
  expect tab.texts(css(".receipt span")).last() == "{30 * left / 100}¢ for {left}% of the tea"
  expect tab.texts(css(".losses dd"))[2] == "{30 - 30 * left / 100}¢"
}

test "a sleepwalker's clunks are counted down in the list, and waking them costs their tip" {
  set_time_limit(2m)
  tab = start(title: "Small hours")
  tab.set_frame_rate(10)
  drive_to(tab, 4, within_mm: 10)
  let_cross(tab)
  for left in ["wakes in 3 clunks", "wakes in 2 clunks", "wakes in 1 clunk", "awake"] {
    expect tab.texts(css(".manifest small"))[1] == "To floor 9 · ±40 mm · {left}"
    hold(tab, "up", 200ms)
    wait(1s)
  }

  drive_to(tab, 9, within_mm: 10)
  let_cross(tab)
  end_shift(tab)
  expect tab.texts(css(".receipt span")).last() == "0¢ for being woken"
}

test "left alone, Full house ends by itself, and the report lists who took the stairs" {
  set_time_limit(2m)
  tab = start_full_house(42)
  tab.set_frame_rate(10)
  expect becomes_true(10m, () => tab.count(css(".report")) == 1)
  expect tab.texts(css(".summary, .total"))
    == ["Number 42 lasted 5:42. 0 guests delivered, in 0 approaches.", "0¢"]
  expect tab.texts(css(".stair-takers li")) == [
    "Ada Webb, from floor 7 at 1:30",
    "Wim Thorn, from floor 5 at 2:29",
    "Olga Moss, from floor 3 at 3:04",
    "Hana Frost, from floor 8 at 3:25",
    "Finn Chen, from floor 3 at 3:42",
    "Mina Jain, from floor 5 at 5:26",
    "Una Quill, from floor 10 at 5:42",
  ]
}

// The third takes the stairs at 47 seconds, and Late was due a second after.
fn three_in_a_hurry() -> Chosen {
  Chosen {
    list: [
      guest("Sam", :stroller, 60, 1, 2),
      guest("Pip", :child, 30, 3, 2),
      guest("Ann", :hurried, 60, 9, 1),
      guest("Ben", :hurried, 60, 7, 9, calls_at: 1s),
      guest("Cy", :hurried, 60, 8, 1, calls_at: 2s),
      guest("Late", :child, 30, 2, 1, calls_at: 48s),
    ],
  }
}

test "once three have taken the stairs, the shift ends with the last of those who had rung"
    with GuestList = three_in_a_hurry() {
  set_time_limit(2m)
  tab = start_full_house(7)
  tab.set_frame_rate(10)
  let_cross(tab)
  wait(47s)
  expect tab.texts(css(".served, .stairs")) == ["0", "3"]

  var takers = List<Text>()
  takers.extend([
    "Ann, from floor 9 at 0:45",
    "Ben, from floor 7 at 0:46",
    "Cy, from floor 8 at 0:47",
  ])
  is_fetched = each(true, false)
  if is_fetched {
    drive_to(tab, 3, within_mm: 10)
    let_cross(tab)
  } else {
    wait(60s)
    takers.push("Pip, from floor 3 at 1:30")
  }

  drive_to(tab, 2, within_mm: 10)
  expect tab.count(css(".report")) == 0
  let_cross(tab, guests: 2)
  expect tab.texts(css(".stair-takers h2")) == ["{takers.size} took the stairs"]
  expect tab.texts(css(".stair-takers li")) == takers and not tab.screen().contains("Late")
  expect tab.count(css(".chart")) == if is_fetched { 3 } else { 2 }
}

test "W and S each move the car 10 mm within a second, and leave the brake cold" {
  tab = start()
  expect step(tab) == "14 mm low"
  for (key, way, reading) in [
    ("w", "Up", "4 mm low"), ("w", "Up", "6 mm high"), ("s", "Down", "4 mm low"),
  ] {
    tab.press(key)
    wait(100ms)
    expect motor(tab) == way
    wait(900ms)

    // The chalk mark shows for as long as the hoist is moving.
    expect tab.texts(css(".dials dd")) == ["64 kg", "20 °C", "Off"]
      and tab.count(css(".chalk")) == 0
    wait(3s)
    expect step(tab) == reading
  }
}

type KeyPress = held | twice | with_shift | with_caps_lock

test "W counts once if it's held or pressed twice at once, and works with Shift or Caps Lock" {
  tab = start()
  match each(KeyPress.all) {
    :held => {
      tab.key_down("w")
      for _ in 0..6 {
        wait(500ms)
        tab.key_repeat("w")
      }

      tab.key_up("w")
    }
    :twice => {
      tab.press("w")
      wait(100ms)
      tab.press("w")
    }
    :with_shift => tab.press("shift+w")
    :with_caps_lock => tab.press("W")
  }

  expect settled_step(tab) == "4 mm low"
}

test "S does nothing, then or later, while the car is driven or the brake is still slowing it" {
  var heights = List<Int>()
  for press_at in [none, some(5), some(11)] {
    tab = start()
    tab.key_down("up")
    for tenth in 0..15 {
      if tenth == 10 { tab.key_up("up") }
      if tenth == press_at { tab.press("s") }
      wait(100ms)
    }

    wait(8s)
    heights.push(drawn_height_mm(tab))
    tab.close()
  }

  expect heights[0] > 500 and heights.all(height => height == heights[0])
}

test "W does nothing, then or later, while the lever is held against an open gate" {
  tab = start()
  tab.press("space")
  tab.key_down("up")
  wait(500ms)
  tab.press("w")
  tab.key_up("up")
  wait(2s)
  expect tab.is_visible("Shut the gate")
  tab.press("space")
  wait(2s)
  expect step(tab) == "14 mm low"
}

// Starts Breakfast, and leaves the car hanging still between the lobby and floor 2.
fn between_floors() -> BrowserTab {
  tab = start()
  hold(tab, "up", 1s)
  wait(9s)
  expect 1000 < drawn_height_mm(tab) < 2900
  tab
}

test "the lever takes over from an inch, which never comes back" {
  tab = between_floors()
  before = drawn_height_mm(tab)
  tab.press("w")
  wait(100ms)
  hold(tab, "down", 1s)
  wait(500ms)
  for _ in 0..80 {
    expect motor(tab) == "Off"
    wait(100ms)
  }

  stopped_at = drawn_height_mm(tab)
  wait(2s)
  expect stopped_at < before - 300 and drawn_height_mm(tab) == stopped_at
}

test "a pause puts an inch off, and S does nothing during it" {
  tab = between_floors()
  before = drawn_height_mm(tab)
  is_inching = each(true, false)
  if is_inching { tab.press("w") }
  wait(100ms)
  tab.press("escape")
  tab.press("s")
  wait(2s)
  expect drawn_height_mm(tab) - before <= 1
  tab.click("Carry on")
  wait(4s)
  risen = drawn_height_mm(tab) - before
  expect if is_inching { 9 <= risen <= 11 } else { risen == 0 }
}

test "an inch that's unfinished when a shift ends doesn't move the next one" {
  tab = start()
  tab.press("w")
  end_shift(tab)
  tab.click("Work it again")
  wait(2s)
  expect step(tab) == "14 mm low"
}

test "one press of W wins over Judge Amari, whether the gate is shut or open" {
  set_time_limit(2m)
  tab = start(title: "Afternoon tea")
  drive_to(tab, 9, within_mm: 0, step_mm: -15)
  is_open = each(false, true)
  if is_open { tab.press("space") }
  wait(2s)
  badge = css("[data-guest='Judge Amari'] .tag")
  expect step(tab) == "15 mm low" and tab.attribute(badge, "data-mood") == "too_low"

  tab.press("w")
  if is_open {
    expect tab.texts(css(".advice, .gate-button"))
      == ["Inching up, once the gate has shut.", "Keep it shut"]

    // He and his wheelchair weigh 108 kg.
    wait(1500ms)
    expect tab.texts(css(".manifest b, .gate-button")) == ["Shut the gate", "64 kg", "108 kg"]
  } else {
    expect tab.texts(css(".advice")) == ["Inching up."]
    wait(3s)
    expect step(tab) == "5 mm low" and tab.attribute(badge, "data-mood") == "willing"
    expect tab.is_visible("Open the gate")
  }
}
