import test_tabs { css, wait }
import ../helpers { attributes, end_shift, let_cross, start }
import ../rules/guests { rider, Guest }
import ../rules/tips { Tip }

fn leaving(guest: Guest, care: Int) -> List<Text> {
  tip = Tip { step: 9, speed: 4, care }
  items(Crossing { guest: Guest { ..guest, place: :delivered }, step_mm: -11, tip })
}

test "a receipt names each part of the tip" {
  expect leaving(rider(:porter), 0) == ["9¢ for 11 mm low", "4¢ for speed"]
  expect leaving(Guest { ..rider(:tea_cart), tea: 600 }, 18)[2] == "18¢ for 60% of the tea"
  expect leaving(rider(:sleepwalker), 30)[2] == "30¢ for sound sleep"
  expect leaving(Guest { ..rider(:sleepwalker), sleep: 0 }, 0)[2] == "0¢ for being woken"
}

test "a receipt names each loss, or says that there was none" {
  tip = Tip { step: 9, speed: 4, care: 18 }
  cart = Crossing { guest: Guest { ..rider(:tea_cart), place: :delivered }, step_mm: -11, tip }
  expect losses(cart) == ["6¢ lost to the step", "11¢ lost to delay", "12¢ lost to spilled tea"]

  woken = Guest { ..rider(:sleepwalker), place: :delivered, sleep: 0 }
  expect losses(Crossing { guest: woken, step_mm: 0, tip: Tip { step: 15, speed: 15 } })
    == ["30¢ lost to waking"]
  expect losses(Crossing { guest: rider(:porter), step_mm: 0, tip: Tip { step: 10 } })
    == ["Nothing lost"]
}

test "the report draws a crossing at its step, inside the guest's tolerance" with test_tabs {
  tab = start(title: "The gala")
  let_cross(tab)
  end_shift(tab)

  // The brake starts at 100 °C, and has just begun to cool.
  expect tab.texts(css(".facts")) == ["Opened 14 mm low · 64 kg · brake 99 °C"]

  // He misses 11 of the 17 mm that matter to him, which costs 18¢ of his 35¢.
  expect tab.texts(css(".receipt span")) == ["17¢ for 14 mm low"]
    and tab.texts(css(".tip")) == ["17¢"]
  expect tab.texts(css(".lost")) == ["18¢ lost to the step"]
    and tab.texts(css(".losses dd")) == ["18¢", "0¢", "0¢"]

  // 76 × asinh(mm / 8) / asinh(3000 / 8) is 15.2 for 14 mm, and 18.9 for 20 mm.
  expect attributes(tab, ".chart circle", ["cy"]) == ["15.2"]
  expect attributes(tab, ".chart .tolerance", ["d"])
    == ["M -4 -18.9 h 8 M 0 -18.9 V 18.9 M -4 18.9 h 8"]
}

test "a stop where nobody crossed has one card, however many tries it took" with test_tabs {
  (inches, tries) = each((0, ""), (2, " · 3 tries"))
  tab = start()
  tab.press("space")
  wait(1s)
  for _ in 0..inches {
    tab.press("w")
    wait(4s)
  }

  end_shift(tab)
  expect tab.texts(css(".summary")) == ["0 of 5 guests delivered, in 1 approach."]
  expect tab.texts(css(".approach :is(h2, .facts, .tip, .earnings > p)"))
    == ["1. Lobby", "Opened 14 mm low · 64 kg · brake 20 °C{tries}", "0¢", "Nobody crossed."]
  expect tab.texts(css(".losses dd")) == ["0¢", "0¢", "0¢"]
  expect tab.count(css(".chart .open")) == 1 + inches
}

test "the report offers the next shift, until Small hours" with test_tabs {
  tab = start(title: "The gala")
  end_shift(tab)
  expect tab.texts(css(".report button"))
    == ["Next shift: Small hours", "Work it again", "All shifts"]
  tab.click("Next shift: Small hours")
  end_shift(tab)
  expect tab.texts(css(".report button")) == ["Work it again", "All shifts"]
}
