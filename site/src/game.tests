// These read back where things are drawn, and compare that with positions worked out by hand.
import test_tabs { BrowserTab, css, wait }
import ./helpers { drawn_height_mm, drawn_mm, drive_to, end_shift, hold, let_cross, start }

with test_tabs

fn attributes(tab: BrowserTab, selector: Str, names: [Str]) -> List<Text> {
  names.map(name => tab.attribute(css(selector), name) else "missing")
}

test "the gauge draws each tolerance to scale, and lights those that the step is within" {
  tab = start(title: "The gala")
  wait(100ms)

  // 140 × asinh(mm / 8) / asinh(1600 / 8) is 38.5 for Big Sal's 20 mm, and 56.7 for the
  // Maestro's 45.
  expect attributes(tab, ".gauge .tolerance[x='74']", ["y", "height"]) == ["-38.5", "77"]
  expect attributes(tab, ".gauge .tolerance[x='91']", ["y", "height"]) == ["-56.7", "113.4"]
  expect tab.count(css(".gauge .accepted")) == 2
  hold(tab, "down", 240ms)
  wait(6s)
  expect -45 < drawn_height_mm(tab) < -20 and tab.count(css(".gauge .accepted")) == 1
}

test "the report draws a crossing at its step, inside the guest's tolerance" {
  tab = start(title: "The gala")
  let_cross(tab)
  end_shift(tab)

  // The brake starts at 100 °C, and has just begun to cool.
  expect tab.texts(css(".facts")) == ["Opened 14 mm low · 64 kg · brake 99 °C"]

  // He misses 11 of the 17 mm that matter to him, which costs 18¢ of his 35¢.
  expect tab.texts(css(".receipt span")) == ["17¢ for 14 mm low"]
    and tab.texts(css(".tip")) == ["17¢"]
  expect tab.texts(css(".lost")) == ["18¢ lost to the step"]
    and tab.texts(css(".losses dd")) == ["18¢", "0¢", "0¢"]

  // 76 × asinh(mm / 8) / asinh(3000 / 8) is 15.2 for 14 mm, and 18.9 for 20 mm.
  expect attributes(tab, ".chart circle", ["cy"]) == ["15.2"]
  expect attributes(tab, ".chart .tolerance", ["d"])
    == ["M -4 -18.9 h 8 M 0 -18.9 V 18.9 M -4 18.9 h 8"]
}

test "a tea cart is drawn where it is, and its spill shows in the list and in the report" {
  set_time_limit(2m)
  tab = start(title: "Afternoon tea")
  tab.set_frame_rate(10)
  mabel = ".crowd > [data-guest='Mabel']"
  wait(200ms)
  expect drawn_mm(tab, mabel) == 3200

  drive_to(tab, 2)
  let_cross(tab)
  expect drawn_mm(tab, mabel) == drawn_height_mm(tab)
  expect tab.texts(css(".manifest small"))[1] == "To floor 7 · ±18 mm · 100% of the tea"

  // The brake takes about 0.85 s to bring 2.55 m/s down to 0.8, and each second spills the pot.
  hold(tab, "up", 4s)
  wait(3s)
  left = tab.texts(css(".manifest small"))[1].split_text(" · ").list()[2].cut('%').0.to_int() else 0
  expect 10 <= left <= 20

  drive_to(tab, 7)
  style = attributes(tab, ".tower .car", ["style"])[0]
  percent = style.cut(':').1?.cut('%').0.trim().to_float() else 0.0
  expect percent.is_near(60.0, 0.02)
  let_cross(tab)
  expect drawn_mm(tab, mabel) == 19_200
  end_shift(tab)
  expect tab.texts(css(".receipt span")).last() == "{30 * left / 100}¢ for {left}% of the tea"
  expect tab.texts(css(".losses dd"))[2] == "{30 - 30 * left / 100}¢"
}

test "a sleepwalker's clunks are counted down in the list, and waking them costs their tip" {
  set_time_limit(2m)
  tab = start(title: "Small hours")
  tab.set_frame_rate(10)
  drive_to(tab, 4, within_mm: 10)
  let_cross(tab)
  for left in ["wakes in 3 clunks", "wakes in 2 clunks", "wakes in 1 clunk", "awake"] {
    expect tab.texts(css(".manifest small"))[1] == "To floor 9 · ±40 mm · {left}"
    hold(tab, "up", 200ms)
    wait(1s)
  }

  drive_to(tab, 9, within_mm: 10)
  let_cross(tab)
  end_shift(tab)
  expect tab.texts(css(".receipt span")).last() == "0¢ for being woken"
}
