import test_tabs { css, wait }
import ./helpers { motor, start }

with test_tabs

test "only Breakfast has a chalk mark, in the scene and on the gauge" {
  title = each("Breakfast", "Checkout", "Afternoon tea", "The gala", "Small hours", "Full house")
  tab = start(title: title)
  tab.key_down("up")
  wait(300ms)
  marks = if title == "Breakfast" { 1 } else { 0 }
  expect motor(tab) == "Up"
  expect tab.count(css(".scene .chalk")) == marks and tab.count(css(".gauge .chalk")) == marks
}

test "no frame counts for more than a tenth of a second" {
  tab = start(title: "The gala")
  tab.set_frame_rate(5)
  wait(21s)

  // They began with 3:00 and 0:45, and the shift has run at half speed.
  expect tab.texts(css("[data-guest='Big Sal'] .time-left")) == ["2:50"]
  expect tab.texts(css("[data-guest='The Maestro'] .time-left")) == ["0:35"]
}
