import test_tabs { BrowserTab, css, wait }
import ./advice { first_lesson }
import ./game { GuestList }
import ./helpers {
  Chosen, advice_line, drawn_height_mm, drive_to, end_shift, hold, let_cross, start,
  start_full_house,
}
import ./rules/guests { guest }

with test_tabs

fn calls(tab: BrowserTab) -> List<Text> { tab.texts(css(".tower .wanted :is(.sign, b)")) }

test "a guest is fetched and delivered, and each figure on the page follows" {
  set_time_limit(2m)
  tab = start()
  tab.set_frame_rate(10)
  wait(100ms)
  expect advice_line(tab).starts_with("Hold ↑ or drag the lever up.")
    and calls(tab) == ["3", "1 in"]
  drive_to(tab, 3)
  expect tab.attribute(css("[data-guest='Mr. Finch'] .tag"), "data-mood") == "willing"
  tab.press("space")
  wait(500ms)
  expect advice_line(tab) == "Mr. Finch gets in, and tips 10¢."
    and tab.texts(css(".coin")) == ["+10¢"]

  // He weighs 78 kg, and his hat 1 kg.
  expect tab.texts(css(".manifest b")) == ["64 kg", "79 kg"]
  expect tab.texts(css(".dials dd"))[0] == "143 kg"
  expect tab.texts(css(".manifest small")) == ["At the lever", "To the lobby · ±30 mm"]
  expect calls(tab) == ["L", "1 out"]

  tab.press("space")
  wait(2s)
  drive_to(tab, 1)
  before = drawn_height_mm(tab)
  let_cross(tab)
  wait(6s)

  // 79 kg comes off 34 m of cable, which gives 17.5 mm.
  expect drawn_height_mm(tab) - before is 17 | 18
  expect tab.texts(css(".served")) == ["1 of 5"] and tab.texts(css(".manifest b")) == ["64 kg"]
}

test "a guest refuses a step beyond their badge, and the page says which way to go" {
  set_time_limit(2m)
  tab = start()
  drive_to(tab, 3)
  hold(tab, "up", 400ms)
  wait(4s)
  expect drawn_height_mm(tab) - 6400 > 30
  tab.press("space")
  wait(3s)
  expect advice_line(tab)
    == "Too high for Mr. Finch, who takes 30 mm. Shut the gate and nudge the car down."
  expect tab.attribute(css("[data-guest='Mr. Finch'] .tag"), "data-mood") == "too_high"
  expect tab.count(css(".gauge .tolerance")) == 1 and tab.count(css(".gauge .accepted")) == 0
  expect tab.texts(css(".tips")) == ["0¢"] and tab.texts(css(".dials dd"))[0] == "64 kg"
}

test "the page says why the gate won't open, for a moment" {
  tab = start()
  hold(tab, "up", 1s)
  tab.press("space")
  expect advice_line(tab) == "The gate is locked until the car has stopped."
  wait(3s)
  tab.click("Open the gate")
  expect advice_line(tab) == "The gate is locked between floors."
  wait(3s)
  expect advice_line(tab) == first_lesson and tab.is_visible("Open the gate")
}

test "holding Space down works the gate once" {
  tab = start()
  tab.key_down("space")
  tab.key_repeat("space")
  tab.key_up("space")
  expect tab.is_visible("Shut the gate")
}

test "the sound is switched by its button or by M, plays without a fault, and is remembered" {
  tab = start()
  tab.click("Sound")
  expect tab.attribute("Sound", "aria-pressed") == "true"
  tab.press("space")
  tab.press("space")
  hold(tab, "down", 1500ms)
  expect tab.browser_messages() == []
  tab.press("m")
  tab.reload()
  tab.click("Work the shift: Breakfast")
  expect tab.attribute("Sound", "aria-pressed") == "false"
}

fn patience(tab: BrowserTab) -> Text? { tab.attribute(css(".tower .clock"), "aria-label") }

// He rings at 10 seconds, which the idle clock reaches in half a second.
fn dash_then_pip() -> Chosen {
  Chosen {
    list: [
      guest("Mr. Dash", :hurried, 84, 6, 1, calls_at: 10s),
      guest("Pip", :child, 30, 2, 1, calls_at: 300s),
    ],
  }
}

test "a floor is marked for a guest's last 15 seconds, and the advice says when he has gone"
    with GuestList = dash_then_pip() {
  tab = start_full_house(7)
  tab.set_frame_rate(10)
  wait(30s)
  expect patience(tab) == "Mr. Dash has 0:16 of patience left" and tab.count(css(".urgent")) == 0
  wait(1s)
  expect tab.texts(css(".urgent .sign")) == ["6"] and tab.count(css(".urgent .warning svg")) == 1

  wait(15s)
  expect calls(tab) == [] and tab.texts(css(".served, .stairs, .tips")) == ["0", "1", "0¢"]
  expect tab.texts(css(".dials dd"))[0] == "64 kg"

  // The shift's clock is now hurrying, but there's time to read the news.
  wait(4s)
  expect advice_line(tab) == "Mr. Dash took the stairs from floor 6. Nobody is ringing just now."
  wait(1s)
  expect advice_line(tab) == "Nobody is ringing just now."
}

test "in a fixed shift patience runs out too, but no floor is marked and nobody leaves"
    with GuestList = dash_then_pip() {
  tab = start(title: "Checkout")
  tab.set_frame_rate(10)
  wait(40s)
  expect patience(tab) == "Mr. Dash has 0:06 of patience left" and tab.count(css(".urgent")) == 0
  wait(20s)
  expect patience(tab) == "Mr. Dash has 0:00 of patience left" and calls(tab) == ["6", "1 in"]
}

fn three_at_once() -> Chosen {
  hurried = ["Ann", "Ben", "Cy"].map(name => guest(name, :hurried, 60, 9, 1))
  Chosen { list: hurried + [guest("Pip", :child, 30, 3, 2)] }
}

type Sequel = waiting_on | starting_again

test "the advice names all who left together, and goes on saying that the calls have stopped"
    with GuestList = three_at_once() {
  tab = start_full_house(7)
  tab.set_frame_rate(10)
  wait(46s)
  expect advice_line(tab)
    == "Ann, Ben and Cy took the stairs. The calls have stopped. Pip is ringing from floor 3."

  match each(Sequel.all) {
    :waiting_on => {
      wait(20s)
      expect advice_line(tab) == "The calls have stopped. Pip is ringing from floor 3."
    }
    :starting_again => {
      end_shift(tab)
      tab.click("Work it again")
      wait(500ms)
      expect advice_line(tab) == "Pip is ringing from floor 3."
    }
  }
}
