// A guest decides by their own tolerance and adds their own weight, so each place that shows those
// has to show the real ones. No claim can say what a view draws, so these read it back.
import test_tabs { BrowserTab, css, wait }
import ../helpers { drive_to, end_shift, hold, let_cross, start }
import ../rules/guests { Kind }

with test_tabs

// A guest of each kind, with their figures worked out by hand. `number` is their place on the
// shift's list. A tolerance reaches 140 × asinh(mm / 8) / asinh(1600 / 8) each way on the gauge,
// and 76 × asinh(mm / 8) / asinh(3000 / 8) in the report.
table Example | shift: Str | number: Int | from: Int | to: Str | kg: Int | mm: Int | gauge: F64
    | report: F64 {
  stroller    | "Breakfast"     | 1 | 3 | "L"  | 79  | 30 | 47.5 | 23.3
  child       | "Checkout"      | 4 | 5 | "L"  | 31  | 60 | 63.4 | 31.1
  hurried     | "The gala"      | 4 | 6 | "10" | 90  | 45 | 56.7 | 27.9
  dowager     | "The gala"      | 3 | 3 | "10" | 73  | 14 | 31.0 | 15.2
  porter      | "Checkout"      | 1 | 8 | "L"  | 194 | 35 | 51.0 | 25.0
  tea_cart    | "Afternoon tea" | 1 | 2 | "7"  | 102 | 18 | 36.2 | 17.8
  wheelchair  | "Afternoon tea" | 2 | 9 | "2"  | 108 | 8  | 20.6 | 10.1
  sleepwalker | "Small hours"   | 1 | 4 | "9"  | 74  | 40 | 54.0 | 26.5
  piano       | "The gala"      | 1 | 1 | "10" | 336 | 20 | 38.5 | 18.9
}

fn Example.figure(self) -> Text { ".crowd > :nth-child({@number})" }

// Whether a badge with the guest's tolerance and floor is drawn where they're waiting or riding.
fn Example.has_badge(self, tab: BrowserTab, place: Str) -> Bool {
  height = tab.attribute(css(@figure()), "transform") else panic("the figure has no height")
  tab.count(css("[transform='{height}'] > .{place} .tag", text: "±{@mm} mm{@to}")) == 1
}

fn kilograms(text: Str) -> Int {
  text.replace(" kg", "").to_int() else panic("that isn't a weight")
}

test "each kind of guest is shown with their real tolerance and weight, wherever those appear" {
  set_time_limit(3m)
  kind = each(Kind.all)
  guest = Example.from_name(kind.name) else panic("this kind of guest needs an example")
  tab = start(title: guest.shift)
  tab.set_frame_rate(10)
  drive_to(tab, guest.from, within_mm: 5)
  while tab.count(css("{guest.figure()} > .waiting")) == 0 { wait(1s) }

  expect guest.has_badge(tab, "waiting")
  expect tab.count(css(".gauge .tolerance[y='{-guest.gauge}'][height='{2.0 * guest.gauge}']")) == 1

  let_cross(tab)
  expect guest.has_badge(tab, "aboard")
  line = css(".manifest li", showing: "±{guest.mm} mm")
  expect tab.texts(line).map(text => text.ends_with("{guest.kg} kg")) == [true]
  expect tab.texts(css(".manifest b")).sum(kilograms) == kilograms(tab.texts(css(".dials dd"))[0])

  end_shift(tab)
  expect tab.count(css(".chart .tolerance[d*='M 0 {-guest.report} V {guest.report} ']")) == 1
}

// Expects the first four guests of Checkout to have their own badges, with none covering another.
fn expect_clear_badges(tab: BrowserTab) {
  for i, mm in [35, 30, 30, 60] {
    spot = tab.attribute(css(".crowd > :nth-child({i + 1}) > .placed"), "style") else "nowhere"
    place = tab.attribute(css(".crowd > :nth-child({i + 1}) > .placed"), "class") else "nowhere"
    expect tab.texts(css("[class='{place}'][style='{spot}'] .tolerance")) == ["±{mm} mm"]
  }

  boxes = tab.bounding_boxes(css(".tag rect"))
  for i, box in boxes { expect not boxes[..i].any(other => box.overlaps(other)) }
}

test "on a phone each badge is over its own guest and in the clear, across the sill or in a crowd" {
  set_time_limit(5m)
  tab = start(title: "Checkout")
  tab.resize(390, 800)
  tab.set_frame_rate(10)
  drive_to(tab, 5, within_mm: 10)
  let_cross(tab, guests: 2)
  drive_to(tab, 8, within_mm: 10)
  expect tab.count(css(".aboard .tag")) == 2
  expect_clear_badges(tab)

  let_cross(tab, guests: 2)
  wait(2s)
  expect tab.count(css(".aboard .tag")) == 4
  expect_clear_badges(tab)
}

// A badge is 26 units tall, with 14 for its figures. At this many pixels they're as on a small
// phone.
const least_badge_px = 14.0

fn smallest_badge_px(tab: BrowserTab) -> F64 {
  tab.bounding_boxes(css(".tag rect")).map(box => box.height).min() else panic("there's no badge")
}

test "a tolerance can be read on an upright tablet" {
  tab = start(title: "The gala")
  tab.resize(768, 1024)
  wait(100ms)
  expect smallest_badge_px(tab) >= least_badge_px
}

// The sizes on each side of every breakpoint are here, since that's where a layout is tightest.
const widths = [360, 480, 640, 700, 760, 761, 800, 856, 857, 900, 901, 952, 953, 1024, 1280, 1920]
const heights = [360, 500, 501, 560, 586, 587, 640, 760, 1024, 1400]

test "in any window as large as a small phone's, the badges and the instruments can be read" {
  set_time_limit(5m)
  tab = start(title: "The gala")
  tab.set_frame_rate(10)

  // A rider and a step of three figures give the tower and the gauge their longest readings.
  let_cross(tab)
  hold(tab, "up", 700ms)
  wait(5s)
  expect tab.texts(css(".step"))[0].size == "100 mm high".size

  var too_small = List<(Int, Int)>()
  for width in widths {
    for height in heights {
      if max(width, height) < 640 { continue }
      tab.resize(width, height)
      is_cut_off = tab.overflows_horizontally(css(".gauge, .tower, .switches"))
      if is_cut_off or smallest_badge_px(tab) < least_badge_px { too_small.push((width, height)) }
    }
  }

  expect too_small == []
}
