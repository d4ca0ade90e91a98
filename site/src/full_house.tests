// Full house on the page: the warnings, the stairs, the warming brake and the report. Choosing its
// number is in menu.tests.
import test_tabs { BrowserTab, becomes_true, css, wait }
import ./helpers {
  Chosen, advice_line, calls, drive_to, end_shift, hold, let_cross, start, start_full_house,
}
import ./rules/guests { guest }
import ./staging { GuestList }

with test_tabs

fn patience(tab: BrowserTab) -> Text? { tab.attribute(css(".tower .clock"), "aria-label") }

// He rings at 10 seconds, which the idle clock reaches in half a second.
fn dash_then_pip() -> Chosen {
  Chosen {
    list: [
      guest("Mr. Dash", :hurried, 84, 6, 1, calls_at: 10s),
      guest("Pip", :child, 30, 2, 1, calls_at: 300s),
    ],
  }
}

test "a floor is marked for a guest's last 15 seconds, and the advice says when he has gone"
    with GuestList = dash_then_pip() {
  tab = start_full_house(7)
  tab.set_frame_rate(10)
  wait(30s)
  expect patience(tab) == "Mr. Dash has 0:16 of patience left" and tab.count(css(".urgent")) == 0
  wait(1s)
  expect tab.texts(css(".urgent .sign")) == ["6"] and tab.count(css(".urgent .warning svg")) == 1

  wait(15s)
  expect calls(tab) == [] and tab.texts(css(".served, .stairs, .tips")) == ["0", "1", "0¢"]
  expect tab.texts(css(".dials dd"))[0] == "64 kg"

  // The shift's clock is now hurrying, but there's time to read the news.
  wait(4s)
  expect advice_line(tab) == "Mr. Dash took the stairs from floor 6. Nobody is ringing just now."
  wait(1s)
  expect advice_line(tab) == "Nobody is ringing just now."
}

test "in a fixed shift patience runs out too, but no floor is marked and nobody leaves"
    with GuestList = dash_then_pip() {
  tab = start(title: "Checkout")
  tab.set_frame_rate(10)
  wait(40s)
  expect patience(tab) == "Mr. Dash has 0:06 of patience left" and tab.count(css(".urgent")) == 0
  wait(20s)
  expect patience(tab) == "Mr. Dash has 0:00 of patience left" and calls(tab) == ["6", "1 in"]
}

fn three_at_once() -> Chosen {
  hurried = ["Ann", "Ben", "Cy"].map(name => guest(name, :hurried, 60, 9, 1))
  Chosen { list: hurried + [guest("Pip", :child, 30, 3, 2)] }
}

type Sequel = waiting_on | starting_again

test "the advice names all who left together, and goes on saying that the calls have stopped"
    with GuestList = three_at_once() {
  tab = start_full_house(7)
  tab.set_frame_rate(10)
  wait(46s)
  expect advice_line(tab)
    == "Ann, Ben and Cy took the stairs. The calls have stopped. Pip is ringing from floor 3."

  match each(Sequel.all) {
    :waiting_on => {
      wait(20s)
      expect advice_line(tab) == "The calls have stopped. Pip is ringing from floor 3."
    }
    :starting_again => {
      end_shift(tab)
      tab.click("Work it again")
      wait(500ms)
      expect advice_line(tab) == "Pip is ringing from floor 3."
    }
  }
}

type SmallMove = tap | inch

test "a tap or an inch shows on the brake's dial in Full house, and not in Breakfast" {
  is_full_house = each(true, false)
  tab = if is_full_house { start_full_house(42) } else { start() }
  match each(SmallMove.all) {
    :tap => hold(tab, "up", 100ms)
    :inch => tab.click("Inch up")
  }

  var readings = List<Text>()
  for _ in 0..50 {
    reading = tab.texts(css(".dials dd"))[1]
    if readings.last() != reading { readings.push(reading) }
    wait(20ms)
  }

  expect readings.join(", ") == if is_full_house { "20 °C, 32 °C, 31 °C" } else { "20 °C" }
}

test "left alone, Full house ends by itself, and the report lists who took the stairs" {
  set_time_limit(2m)
  tab = start_full_house(42)
  tab.set_frame_rate(10)
  expect becomes_true(10m, () => tab.count(css(".report")) == 1)
  expect tab.texts(css(".summary, .total"))
    == ["Number 42 lasted 5:42. 0 guests delivered, in 0 approaches.", "0¢"]
  expect tab.texts(css(".stair-takers li")) == [
    "Ada Webb, from floor 7 at 1:30",
    "Wim Thorn, from floor 5 at 2:29",
    "Olga Moss, from floor 3 at 3:04",
    "Hana Frost, from floor 8 at 3:25",
    "Finn Chen, from floor 3 at 3:42",
    "Mina Jain, from floor 5 at 5:26",
    "Una Quill, from floor 10 at 5:42",
  ]
}

// The third takes the stairs at 47 seconds, and Late was due a second after.
fn three_in_a_hurry() -> Chosen {
  Chosen {
    list: [
      guest("Sam", :stroller, 60, 1, 2),
      guest("Pip", :child, 30, 3, 2),
      guest("Ann", :hurried, 60, 9, 1),
      guest("Ben", :hurried, 60, 7, 9, calls_at: 1s),
      guest("Cy", :hurried, 60, 8, 1, calls_at: 2s),
      guest("Late", :child, 30, 2, 1, calls_at: 48s),
    ],
  }
}

test "once three have taken the stairs, the shift ends with the last of those who had rung"
    with GuestList = three_in_a_hurry() {
  set_time_limit(2m)
  tab = start_full_house(7)
  tab.set_frame_rate(10)
  let_cross(tab)
  wait(47s)
  expect tab.texts(css(".served, .stairs")) == ["0", "3"]

  var takers = List<Text>()
  takers.extend([
    "Ann, from floor 9 at 0:45",
    "Ben, from floor 7 at 0:46",
    "Cy, from floor 8 at 0:47",
  ])
  is_fetched = each(true, false)
  if is_fetched {
    drive_to(tab, 3, within_mm: 10)
    let_cross(tab)
  } else {
    wait(60s)
    takers.push("Pip, from floor 3 at 1:30")
  }

  drive_to(tab, 2, within_mm: 10)
  expect tab.count(css(".report")) == 0
  let_cross(tab, guests: 2)
  expect tab.texts(css(".stair-takers h2")) == ["{takers.size} took the stairs"]
  expect tab.texts(css(".stair-takers li")) == takers and not tab.screen().contains("Late")
  expect tab.count(css(".chart")) == if is_fetched { 3 } else { 2 }
}

test "a Full house that's ended early reports its number and its length, and no next shift" {
  tab = start_full_house(42)
  wait(2500ms)
  end_shift(tab)
  expect tab.texts(css(".summary, .remark, .stair-takers h2")) == [
    "Number 42 lasted 0:02. 0 guests delivered, in 0 approaches.",
    "The manager would like a word. The next star is at $4.00.",
    "Nobody took the stairs",
  ]
  expect tab.texts(css(".report button")) == ["Work it again", "All shifts"]
}
