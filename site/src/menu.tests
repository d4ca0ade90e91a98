import test_tabs { css, open_tab, role, wait }
import ./helpers { drawn_height_mm, drive_to, end_shift, let_cross, start }

with test_tabs

test "each shift starts with its own guests" {
  tab = open_tab("/")
  expect tab.count(css(".choice")) == 5 and tab.count(css(".best")) == 0
  tab.click("Work the shift: The gala")
  wait(100ms)
  expect tab.texts(css(".served")) == ["0 of 9"]
  expect tab.texts(css(".tag .tolerance")) == ["±20 mm", "±45 mm"]
  expect tab.texts(css(".dials dd"))[1] is "99 °C" | "100 °C"
}

test "the best takings outlast a worse shift and a reload" {
  set_time_limit(2m)
  tab = start()
  tab.set_frame_rate(10)
  drive_to(tab, 3)
  let_cross(tab)
  end_shift(tab)
  expect tab.texts(css(".summary")) == ["0 of 5 guests delivered, in 1 approach."]
  expect tab.texts(css(".remark")) == ["The manager would like a word. The next star is at $1.05."]

  tab.click("Work it again")
  end_shift(tab)
  expect tab.texts(css(".total")) == ["0¢"]
  expect tab.is_visible("The gate never opened, so there's nothing to draw.")
  tab.click("All shifts")
  expect tab.texts(css(".best")) == ["Best 10¢"]
  tab.reload()
  expect tab.texts(css(".best")) == ["Best 10¢"]
  expect tab.texts(css(".next b")) == ["Checkout"]
}

test "the report gives the best from before the shift, though a pause has saved a better one" {
  tab = start(title: "The gala")
  let_cross(tab)
  end_shift(tab)
  expect tab.texts(css(".total")) == ["17¢"] and tab.count(css(".earlier")) == 0

  tab.store(:local, "mind-the-step", `{"best_cents":{"gala":5}}`)
  tab.click("Work it again")
  let_cross(tab)
  end_shift(tab)
  expect tab.texts(css(".earlier")) == ["Best before this shift: 5¢"]

  tab.click("Work it again")
  end_shift(tab)
  expect tab.texts(css(".earlier")) == ["Best before this shift: 17¢"]
}

test "the best takings outlast a reload in the middle of the shift" {
  tab = start(title: "The gala")
  let_cross(tab)
  tab.reload()
  expect tab.texts(css(".best")) == ["Best 17¢"]
}

type Exit = ending | reloading | closing | hiding

test "however the player leaves a shift, paused or not, their next visit has its takings" {
  set_time_limit(2m)
  tab = start(title: "The gala")
  let_cross(tab)
  is_paused = each(false, true)
  if is_paused { tab.click("Pause") }
  match each(Exit.all) {
    :ending => if is_paused { tab.click("End the shift") } else { end_shift(tab) }
    :reloading => tab.reload()
    :closing => tab.close()

    // A phone may drop a hidden tab, and tell it nothing more.
    :hiding => tab.hide()
  }

  expect open_tab("/").texts(css(".best")) == ["Best 17¢"]
}

test "a saved record shows its stars, and a damaged one is ignored" {
  tab = open_tab("/")
  tab.store(:local, "mind-the-step", `{"best_cents":{"breakfast":150}}`)
  expect tab.texts(css(".best")) == ["Best $1.50"] and tab.count(css(".earned")) == 2
  tab.store(:local, "mind-the-step", "oops")
  tab.reload()
  expect tab.count(css(".best")) == 0 and tab.texts(css(".next b")) == ["Breakfast"]
}

test "the keys do nothing on the first screen" {
  tab = open_tab("/")
  tab.key_down("up")
  tab.press("escape")
  tab.click("Work the shift: Breakfast")
  wait(1s)
  expect drawn_height_mm(tab) == -14 and tab.count(role(:dialog)) == 0
}
