// The riders who need care, a tea cart and a sleepwalker, from their landing to the report.
import test_tabs { css, wait }
import ./helpers {
  attributes, drawn_height_mm, drawn_mm, drive_to, end_shift, hold, let_cross, start,
}

with test_tabs

test "a tea cart is drawn where it is, and its spill shows in the list and in the report" {
  set_time_limit(2m)
  tab = start(title: "Afternoon tea")
  tab.set_frame_rate(10)
  mabel = ".crowd > [data-guest='Mabel']"
  wait(200ms)
  expect drawn_mm(tab, mabel) == 3200

  drive_to(tab, 2)
  let_cross(tab)
  expect drawn_mm(tab, mabel) == drawn_height_mm(tab)
  expect tab.texts(css(".manifest small"))[1] == "To floor 7 · ±18 mm · 100% of the tea"

  // The brake takes about 0.85 s to bring 2.55 m/s down to 0.8, and each second spills the pot.
  hold(tab, "up", 4s)
  wait(3s)
  left = tab.texts(css(".manifest small"))[1].split_text(" · ").list()[2].cut('%').0.to_int() else 0
  expect 10 <= left <= 20

  drive_to(tab, 7)
  style = attributes(tab, ".tower .car", ["style"])[0]
  percent = style.cut(':').1?.cut('%').0.trim().to_float() else 0.0
  expect percent.is_near(60.0, 0.02)
  let_cross(tab)
  expect drawn_mm(tab, mabel) == 19_200
  end_shift(tab)
  expect tab.texts(css(".receipt span")).last() == "{30 * left / 100}¢ for {left}% of the tea"
  expect tab.texts(css(".losses dd"))[2] == "{30 - 30 * left / 100}¢"
}

test "a sleepwalker's clunks are counted down in the list, and waking them costs their tip" {
  set_time_limit(2m)
  tab = start(title: "Small hours")
  tab.set_frame_rate(10)
  drive_to(tab, 4, within_mm: 10)
  let_cross(tab)
  for left in ["wakes in 3 clunks", "wakes in 2 clunks", "wakes in 1 clunk", "awake"] {
    expect tab.texts(css(".manifest small"))[1] == "To floor 9 · ±40 mm · {left}"
    hold(tab, "up", 200ms)
    wait(1s)
  }

  drive_to(tab, 9, within_mm: 10)
  let_cross(tab)
  end_shift(tab)
  expect tab.texts(css(".receipt span")).last() == "0¢ for being woken"
}
