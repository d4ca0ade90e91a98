import clock { FakeClock }
import test_tabs { css, open_blank_tab, open_tab, role, wait }
import ./helpers {
  drawn_height_mm, drive_to, end_shift, let_cross, mute, open_menu, start, start_full_house,
}

with test_tabs

test "each shift starts with its own guests" {
  tab = open_tab("/")
  expect tab.count(css(".choice")) == 5 and tab.count(css(".best")) == 0
  tab.click("Work the shift: The gala")
  wait(100ms)
  expect tab.texts(css(".served")) == ["0 of 9"]
  expect tab.texts(css(".tag .tolerance")) == ["±20 mm", "±45 mm"]
  expect tab.texts(css(".dials dd"))[1] is "99 °C" | "100 °C"
}

test "the best takings outlast a worse shift and a reload" {
  set_time_limit(2m)
  tab = start()
  tab.set_frame_rate(10)
  drive_to(tab, 3)
  let_cross(tab)
  end_shift(tab)
  expect tab.texts(css(".summary")) == ["0 of 5 guests delivered, in 1 approach."]
  expect tab.texts(css(".remark")) == ["The manager would like a word. The next star is at $1.05."]

  tab.click("Work it again")
  end_shift(tab)
  expect tab.texts(css(".total")) == ["0¢"]
  expect tab.is_visible("The gate never opened, so there's nothing to draw.")
  tab.click("All shifts")
  expect tab.texts(css(".best")) == ["Best 10¢"]
  tab.reload()
  expect tab.texts(css(".best")) == ["Best 10¢"]
  expect tab.texts(css(".next b")) == ["Checkout"]
}

test "the report gives the best from before the shift, though a pause has saved a better one" {
  tab = start(title: "The gala")
  let_cross(tab)
  end_shift(tab)
  expect tab.texts(css(".total")) == ["17¢"] and tab.count(css(".earlier")) == 0

  tab.store(:local, "mind-the-step", `{"best_cents":{"gala":5}}`)
  tab.click("Work it again")
  let_cross(tab)
  end_shift(tab)
  expect tab.texts(css(".earlier")) == ["Best before this shift: 5¢"]

  tab.click("Work it again")
  end_shift(tab)
  expect tab.texts(css(".earlier")) == ["Best before this shift: 17¢"]
}

test "the best takings outlast a reload in the middle of the shift" {
  tab = start(title: "The gala")
  let_cross(tab)
  tab.reload()
  expect tab.texts(css(".best")) == ["Best 17¢"]
}

type Exit = ending | reloading | closing | hiding

test "however the player leaves a shift, paused or not, their next visit has its takings" {
  set_time_limit(2m)
  tab = start(title: "The gala")
  let_cross(tab)
  is_paused = each(false, true)
  if is_paused { tab.click("Pause") }
  match each(Exit.all) {
    :ending => if is_paused { tab.click("End the shift") } else { end_shift(tab) }
    :reloading => tab.reload()
    :closing => tab.close()

    // A phone may drop a hidden tab, and tell it nothing more.
    :hiding => tab.hide()
  }

  expect open_tab("/").texts(css(".best")) == ["Best 17¢"]
}

test "a saved record shows its stars, and a damaged one is ignored" {
  tab = open_tab("/")
  tab.store(:local, "mind-the-step", `{"best_cents":{"breakfast":150}}`)
  expect tab.texts(css(".best")) == ["Best $1.50"] and tab.count(css(".earned")) == 2
  tab.store(:local, "mind-the-step", "oops")
  tab.reload()
  expect tab.count(css(".best")) == 0 and tab.texts(css(".next b")) == ["Breakfast"]
}

test "the keys do nothing on the first screen" {
  tab = open_tab("/")
  tab.key_down("up")
  tab.press("escape")
  tab.click("Work the shift: Breakfast")
  wait(1s)
  expect drawn_height_mm(tab) == -14 and tab.count(role(:dialog)) == 0
}

// This is a minute before midnight on 9 January 2027, in UTC.
const late_on_the_ninth = 1_799_539_140_000

test "the menu offers the date where the player is"
    with Clock = FakeClock { ms: late_on_the_ninth } {
  (zone, number) = each(("America/New_York", "20270109"), ("Asia/Tokyo", "20270110"))
  tab = open_blank_tab()
  tab.set_time_zone(zone)
  tab.visit("/")
  mute(tab)
  expect tab.value("Number") == number
  tab.click("Work the shift: Full house")
  expect tab.texts(css(".shift-number, .served, .stairs")) == ["No. {number}", "0", "0"]
}

test "at midnight the offer moves on, unless the player has typed a number"
    with Clock = FakeClock { ms: late_on_the_ninth } {
  (untouched, typed_in) = (open_tab("/"), open_tab("/"))
  typed_in.type("Number", "42")
  expect untouched.value("Number") == "20270109"
  wait(70s)
  expect untouched.value("Number") == "20270110" and typed_in.value("Number") == "42"
}

test "anything but a whole number from 1 to 99999999 is refused with a message" {
  tab = open_menu()
  expect tab.count(role(:alert)) == 0
  tab.type("Number", each("0", "4.5", "abc", "100000000", ""))
  tab.click("Work the shift: Full house")
  expect tab.texts(role(:alert)) == ["Type a whole number from 1 to 99999999."]
  expect tab.count(css(".workplace")) == 0

  tab.type("Number", "99999999")
  expect tab.count(role(:alert)) == 0
  tab.press_in("Number", "enter")
  expect tab.texts(css(".shift-number")) == ["No. 99999999"]
}

test "working Full house again keeps the number, and its guests" {
  tab = start_full_house(42)
  end_shift(tab)
  tab.click("Work it again")
  wait(100ms)
  expect tab.texts(css(".shift-number, .advice")) == ["No. 42", "Ada Webb is ringing from floor 7."]
}

test "each number has its own record, beside those of the fixed shifts" {
  set_time_limit(3m)
  tab = open_menu()
  tab.store(:local, "mind-the-step", `{"best_cents":{"breakfast":150}}`)
  tab.set_frame_rate(10)
  tab.type("Number", "42")
  tab.click("Work the shift: Full house")
  drive_to(tab, 7)
  let_cross(tab)
  end_shift(tab)
  expect tab.stored(:local, "mind-the-step")
    == `{"best_cents":{"breakfast":150,"full_house 42":10}}`

  tab.store(:local, "mind-the-step", `{"best_cents":{"breakfast":150,"full_house 42":410}}`)
  tab.click("Work it again")
  drive_to(tab, 7)
  let_cross(tab)
  end_shift(tab)
  expect tab.texts(css(".total, .earlier")) == ["10¢", "Best before this shift: $4.10"]
  expect tab.count(css(".earned")) == 0

  tab.reload()
  tab.type("Number", "42")
  expect tab.texts(css(".best")) == ["Best $1.50", "Best $4.10"]
  expect tab.count(css(".endless .earned")) == 1
  tab.type("Number", "43")
  expect tab.texts(css(".best")) == ["Best $1.50"] and tab.count(css(".endless .earned")) == 0
}
