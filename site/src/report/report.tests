import ../rules/guests { rider, Guest }
import ../rules/tips { Tip }

fn leaving(guest: Guest, care: Int) -> List<Text> {
  tip = Tip { level: 9, promptness: 4, care }
  items(Crossing { guest: Guest { ..guest, place: :delivered }, step_mm: -11, tip })
}

test "a receipt names each part of the tip" {
  expect leaving(rider(:porter), 0) == ["9¢ for 11 mm low", "4¢ for speed"]
  expect leaving(Guest { ..rider(:tea_cart), tea: 600 }, 18)[2] == "18¢ for 60% of the tea"
  expect leaving(rider(:sleepwalker), 30)[2] == "30¢ for sound sleep"
  expect leaving(Guest { ..rider(:sleepwalker), sleep: 0 }, 0)[2] == "0¢ for being woken"
}

test "a receipt names each loss, or says that there was none" {
  tip = Tip { level: 9, promptness: 4, care: 18 }
  cart = Crossing { guest: Guest { ..rider(:tea_cart), place: :delivered }, step_mm: -11, tip }
  expect losses(cart) == ["6¢ lost to the step", "11¢ lost to delay", "12¢ lost to spilled tea"]

  woken = Guest { ..rider(:sleepwalker), place: :delivered, sleep: 0 }
  expect losses(Crossing { guest: woken, step_mm: 0, tip: Tip { level: 15, promptness: 15 } })
    == ["30¢ lost to waking"]
  expect losses(Crossing { guest: rider(:porter), step_mm: 0, tip: Tip { level: 10 } })
    == ["Nothing lost"]
}
