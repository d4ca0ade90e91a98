// These read back where things are drawn, and compare that with positions worked out by hand.
import test_tabs { BrowserTab, becomes_true, css, wait }
import ./helpers { Chosen, drawn_height_mm, drawn_mm, drive_to, end_shift, hold, let_cross, start, start_full_house }
import ./rules/guests { guest }

with test_tabs

fn attributes(tab: BrowserTab, selector: Str, names: [Str]) -> List<Text> {
  names.map(name => tab.attribute(css(selector), name) else "missing")
}

test "the gauge draws each tolerance to scale, and lights those that the step is within" {
  tab = start(title: "The gala")
  wait(100ms)

  // 140 × asinh(mm / 8) / asinh(1600 / 8) is 38.5 for Big Sal's 20 mm, and 56.7 for the
  // Maestro's 45.
  expect attributes(tab, ".gauge .tolerance[x='74']", ["y", "height"]) == ["-38.5", "77"]
  expect attributes(tab, ".gauge .tolerance[x='91']", ["y", "height"]) == ["-56.7", "113.4"]
  expect tab.count(css(".gauge .accepted")) == 2
  hold(tab, "down", 240ms)
  wait(6s)
  expect -45 < drawn_height_mm(tab) < -20 and tab.count(css(".gauge .accepted")) == 1
}

test "the report draws a crossing at its step, inside the guest's tolerance" {
  tab = start(title: "The gala")
  let_cross(tab)
  end_shift(tab)

  // The brake starts at 100 °C, and has just begun to cool.
  expect tab.texts(css(".facts")) == ["Opened 14 mm low · 64 kg · brake 99 °C"]

  // He misses 11 of the 17 mm that matter to him, which costs 18¢ of his 35¢.
  expect tab.texts(css(".receipt span")) == ["17¢ for 14 mm low"]
    and tab.texts(css(".tip")) == ["17¢"]
  expect tab.texts(css(".lost")) == ["18¢ lost to the step"]
    and tab.texts(css(".losses dd")) == ["18¢", "0¢", "0¢"]

  // 76 × asinh(mm / 8) / asinh(3000 / 8) is 15.2 for 14 mm, and 18.9 for 20 mm.
  expect attributes(tab, ".chart circle", ["cy"]) == ["15.2"]
  expect attributes(tab, ".chart .tolerance", ["d"])
    == ["M -4 -18.9 h 8 M 0 -18.9 V 18.9 M -4 18.9 h 8"]
}

test "a tea cart is drawn where it is, and its spill shows in the list and in the report" {
  set_time_limit(2m)
  tab = start(title: "Afternoon tea")
  tab.set_frame_rate(10)
  mabel = ".crowd > [data-guest='Mabel']"
  wait(200ms)
  expect drawn_mm(tab, mabel) == 3200

  drive_to(tab, 2)
  let_cross(tab)
  expect drawn_mm(tab, mabel) == drawn_height_mm(tab)
  expect tab.texts(css(".manifest small"))[1] == "To floor 7 · ±18 mm · 100% of the tea"

  // The brake takes about 0.85 s to bring 2.55 m/s down to 0.8, and each second spills the pot.
  hold(tab, "up", 4s)
  wait(3s)
  left = tab.texts(css(".manifest small"))[1].split_text(" · ").list()[2].cut('%').0.to_int() else 0
  expect 10 <= left <= 20

  drive_to(tab, 7)
  style = attributes(tab, ".tower .car", ["style"])[0]
  percent = style.cut(':').1?.cut('%').0.trim().to_float() else 0.0
  expect percent.is_near(60.0, 0.02)
  let_cross(tab)
  expect drawn_mm(tab, mabel) == 19_200
  end_shift(tab)
  expect tab.texts(css(".receipt span")).last() == "{30 * left / 100}¢ for {left}% of the tea"
  expect tab.texts(css(".losses dd"))[2] == "{30 - 30 * left / 100}¢"
}

test "a sleepwalker's clunks are counted down in the list, and waking them costs their tip" {
  set_time_limit(2m)
  tab = start(title: "Small hours")
  tab.set_frame_rate(10)
  drive_to(tab, 4, within_mm: 10)
  let_cross(tab)
  for left in ["wakes in 3 clunks", "wakes in 2 clunks", "wakes in 1 clunk", "awake"] {
    expect tab.texts(css(".manifest small"))[1] == "To floor 9 · ±40 mm · {left}"
    hold(tab, "up", 200ms)
    wait(1s)
  }

  drive_to(tab, 9, within_mm: 10)
  let_cross(tab)
  end_shift(tab)
  expect tab.texts(css(".receipt span")).last() == "0¢ for being woken"
}

test "left alone, Full house ends by itself, and the report lists who took the stairs" {
  set_time_limit(2m)
  tab = start_full_house(42)
  tab.set_frame_rate(10)
  expect becomes_true(10m, () => tab.count(css(".report")) == 1)
  expect tab.texts(css(".summary, .total"))
    == ["Number 42 lasted 5:42. 0 guests delivered, in 0 approaches.", "0¢"]
  expect tab.texts(css(".stair-takers li")) == [
    "Ada Webb, from floor 7 at 1:30",
    "Wim Thorn, from floor 5 at 2:29",
    "Olga Moss, from floor 3 at 3:04",
    "Hana Frost, from floor 8 at 3:25",
    "Finn Chen, from floor 3 at 3:42",
    "Mina Jain, from floor 5 at 5:26",
    "Una Quill, from floor 10 at 5:42",
  ]
}

// The third takes the stairs at 47 seconds, and Late was due a second after.
fn three_in_a_hurry() -> Chosen {
  Chosen {
    list: [
      guest("Sam", :stroller, 60, 1, 2),
      guest("Pip", :child, 30, 3, 2),
      guest("Ann", :hurried, 60, 9, 1),
      guest("Ben", :hurried, 60, 7, 9, calls_at: 1s),
      guest("Cy", :hurried, 60, 8, 1, calls_at: 2s),
      guest("Late", :child, 30, 2, 1, calls_at: 48s),
    ],
  }
}

test "once three have taken the stairs, the shift ends with the last of those who had rung"
    with GuestList = three_in_a_hurry() {
  set_time_limit(2m)
  tab = start_full_house(7)
  tab.set_frame_rate(10)
  let_cross(tab)
  wait(47s)
  expect tab.texts(css(".served, .stairs")) == ["0", "3"]

  var takers = List<Text>()
  takers.extend([
    "Ann, from floor 9 at 0:45",
    "Ben, from floor 7 at 0:46",
    "Cy, from floor 8 at 0:47",
  ])
  is_fetched = each(true, false)
  if is_fetched {
    drive_to(tab, 3, within_mm: 10)
    let_cross(tab)
  } else {
    wait(60s)
    takers.push("Pip, from floor 3 at 1:30")
  }

  drive_to(tab, 2, within_mm: 10)
  expect tab.count(css(".report")) == 0
  let_cross(tab, guests: 2)
  expect tab.texts(css(".stair-takers h2")) == ["{takers.size} took the stairs"]
  expect tab.texts(css(".stair-takers li")) == takers and not tab.screen().contains("Late")
  expect tab.count(css(".chart")) == if is_fetched { 3 } else { 2 }
}
