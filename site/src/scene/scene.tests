// A guest decides by their own tolerance and adds their own weight, so each place that shows those
// has to show the real ones. No claim can say what a view draws, so these read it back.
import test_tabs { BrowserTab, css, wait }
import ../helpers { Chosen, drive_to, end_shift, hold, let_cross, start, start_full_house }
import ../rules/guests { Guest, Kind, guest }
import ../staging { GuestList }

with test_tabs

// A guest of each kind, with their figures worked out by hand. A tolerance reaches 140 × asinh(mm
// / 8) / asinh(1600 / 8) each way on the gauge, and 76 × asinh(mm / 8) / asinh(3000 / 8) in the
// report.
table Example | shift: Str | guest: Str | from: Int | to: Str | kg: Int | mm: Int | gauge: F64
    | report: F64 {
  stroller    | "Breakfast"     | "Mr. Finch"   | 3 | "L"  | 79  | 30 | 47.5 | 23.3
  child       | "Checkout"      | "Kenji"       | 5 | "L"  | 31  | 60 | 63.4 | 31.1
  hurried     | "The gala"      | "Mr. Dash"    | 6 | "10" | 90  | 45 | 56.7 | 27.9
  dowager     | "The gala"      | "Mme. Zora"   | 3 | "10" | 73  | 14 | 31.0 | 15.2
  porter      | "Checkout"      | "Otto"        | 8 | "L"  | 194 | 35 | 51.0 | 25.0
  tea_cart    | "Afternoon tea" | "Mabel"       | 2 | "7"  | 102 | 18 | 36.2 | 17.8
  wheelchair  | "Afternoon tea" | "Judge Amari" | 9 | "2"  | 108 | 8  | 20.6 | 10.1
  sleepwalker | "Small hours"   | "Mr. Nod"     | 4 | "9"  | 74  | 40 | 54.0 | 26.5
  piano       | "The gala"      | "Big Sal"     | 1 | "10" | 336 | 20 | 38.5 | 18.9
}

fn Example.figure(self) -> Text { ".crowd > [data-guest='{@guest}']" }

// Whether a badge with the guest's tolerance and floor is drawn where they're waiting or riding.
fn Example.has_badge(self, tab: BrowserTab, place: Str) -> Bool {
  height = tab.attribute(css(@figure()), "transform") else panic("the figure has no height")
  badge = "[data-guest='{@guest}'][transform='{height}'] > .{place} .tag"
  tab.texts(css("{badge} :is(.tolerance, .bound-for)")) == ["±{@mm} mm", @to]
}

fn kilograms(text: Str) -> Int {
  text.replace(" kg", "").to_int() else panic("that isn't a weight")
}

test "each kind of guest is shown with their real tolerance and weight, wherever those appear" {
  set_time_limit(3m)
  kind = each(Kind.all)
  guest = Example.from_name(kind.name) else panic("this kind of guest needs an example")
  tab = start(title: guest.shift)
  tab.set_frame_rate(10)
  drive_to(tab, guest.from, within_mm: 5)
  while tab.count(css("{guest.figure()} > .waiting")) == 0 { wait(1s) }

  expect guest.has_badge(tab, "waiting")
  expect tab.count(css(".gauge .tolerance[y='{-guest.gauge}'][height='{2.0 * guest.gauge}']")) == 1

  let_cross(tab)
  expect guest.has_badge(tab, "aboard")
  line = css(".manifest li", showing: "±{guest.mm} mm")
  expect tab.texts(line).map(text => text.ends_with("{guest.kg} kg")) == [true]
  expect tab.texts(css(".manifest b")).sum(kilograms) == kilograms(tab.texts(css(".dials dd"))[0])

  end_shift(tab)
  expect tab.count(css(".chart .tolerance[d*='M 0 {-guest.report} V {guest.report} ']")) == 1
}

// Expects each of these guests to have a badge with their tolerance, which is large enough to read,
// in the scene, in the clear, and tied to their own head.
fn expect_clear_badges(tab: BrowserTab, tolerances: [(Str, Int)]) {
  scene = tab.bounding_box(css(".scene"))
  for (name, mm) in tolerances {
    guest = "[data-guest='{name}']"
    expect tab.texts(css("{guest} .tolerance")) == ["±{mm} mm"]

    knot = tab.bounding_box(css("{guest} .knot"))
    face = tab.bounding_box(css("{guest} .figure circle.skin"))
    expect face.x < knot.x + knot.width / 2.0 < face.x + face.width
    expect (knot.y - face.y).abs() < face.height
  }

  cards = tab.bounding_boxes(css(".tag .card"))
  boxes = cards + tab.bounding_boxes(css(".placed:not(.unseen) .figure circle.skin"))
  for i, box in boxes { expect not boxes[..i].any(other => box.overlaps(other)) }
  expect cards.all(card => card.x >= scene.x and card.x + card.width <= scene.x + scene.width)
  expect smallest_figures_px(tab) >= least_figures_px
}

const first_of_checkout = [("Otto", 35), ("Col. Brandt", 30), ("Mrs. Ito", 30), ("Kenji", 60)]

test "on a phone each badge is over its own guest and in the clear, across the sill or in a crowd" {
  set_time_limit(5m)
  tab = start(title: "Checkout")
  tab.resize(390, 800)
  tab.set_frame_rate(10)
  drive_to(tab, 5, within_mm: 10)
  let_cross(tab, guests: 2)
  drive_to(tab, 8, within_mm: 10)
  expect tab.count(css(".aboard .tag")) == 2
  expect_clear_badges(tab, first_of_checkout)

  let_cross(tab, guests: 2)
  wait(2s)
  expect tab.count(css(".aboard .tag")) == 4
  expect_clear_badges(tab, first_of_checkout)
}

// The riders get in at the lobby without the car being leveled, since they're so light. The rest
// ring once the gate has shut.
fn crowd(waiting: [Kind], children: Size = 4) -> Chosen {
  var riders: List<Kind> = [:dowager, :stroller, :sleepwalker, :hurried]
  riders.grow_by(children, :child)
  var list = List<Guest>()
  for i, kind in riders { list.push(guest("Rider {i}", kind, 20, 1, 5)) }
  for i, kind in waiting {
    list.push(guest("Caller {i}", kind, 60, 1, 7, calls_at: 15s))
  }

  Chosen { list }
}

test "eight riders and six on the landing each have a clear badge, on a desktop and on a phone"
    with GuestList = crowd([:piano, :porter, :stroller, :tea_cart, :child, :wheelchair]) {
  set_time_limit(3m)
  tab = start_full_house(7)
  tab.set_frame_rate(10)
  let_cross(tab, guests: 8)
  wait(7s)
  expect tab.count(css(".aboard .tag")) == 8 and tab.count(css(".waiting .tag")) == 6

  for (width, height) in [(1280, 800), (360, 640), (640, 360)] {
    tab.resize(width, height)
    expect_clear_badges(tab, [
      ("Rider 0", 14), ("Rider 1", 30), ("Rider 2", 40), ("Rider 3", 45), ("Rider 4", 60),
      ("Rider 5", 60), ("Rider 6", 60), ("Rider 7", 60), ("Caller 0", 20), ("Caller 1", 35),
      ("Caller 2", 30), ("Caller 3", 18), ("Caller 4", 60), ("Caller 5", 8),
    ])
  }
}

test "those for whom the scene has no room are listed by name, clear of the badges"
    with GuestList = crowd(Kind.all[..] + Kind.all, children: 6) {
  set_time_limit(3m)
  tab = start_full_house(7)
  tab.set_frame_rate(10)
  expect tab.count(css(".others")) == 0
  let_cross(tab, guests: 10)
  wait(4s)
  expect tab.count(css(".tag")) == 16
  expect tab.texts(css(".others p")) == ["Also aboard: 2", "Also waiting: 10"]
  expect tab.texts(css(".others .who"))
    == ["Rider 8", "Rider 9"] + List.filled_by(10, i => "Caller {8 + i}")
  expect tab.texts(css(".others b")).join(" ") == "±60 ±60 ±20 ±30 ±60 ±45 ±14 ±35 ±18 ±8 ±40 ±20"
  expect tab.texts(css("[aria-label='Also waiting'] li:first-child span"))
    == ["Caller 8", "to 7,", "2:59"]

  // The tower is at its fullest once those in a hurry are about to leave.
  wait(30s)
  expect tab.texts(css(".urgent .ringing")) == ["18 in"]
  for (width, height) in [(1280, 800), (360, 640), (640, 360)] {
    tab.resize(width, height)
    cards = tab.bounding_boxes(css(".tag .card"))
    lists = tab.bounding_boxes(css(".others"))
    expect not lists.any(list => cards.any(card => card.overlaps(list)))
    expect not tab.overflows_horizontally(css(".others, .others li, .tower, header"))

    // The last on a long list can be scrolled to.
    tab.scroll_by("Also waiting", 0.0, 1000.0)
    expect tab.bounding_box(css("[aria-label='Also waiting'] li:last-child b")).overlaps(lists[1])
    tab.scroll_by("Also waiting", 0.0, -1000.0)

    gauge = tab.bounding_box(css(".gauge"))
    bars = tab.bounding_boxes(css(".gauge .tolerance"))
    expect bars.size == 18 and bars.all(bar => bar.x + bar.width < gauge.x + gauge.width)
  }
}

test "a badge counts down its guest's patience, waiting or aboard, and stops at nothing" {
  tab = start(title: "The gala")
  tab.set_frame_rate(10)
  let_cross(tab)
  wait(7400ms)

  // Big Sal, who is aboard, began with 3:00, and the Maestro with 0:45. A full bar is 52 wide.
  expect tab.texts(css(".aboard .time-left, .waiting .time-left")) == ["2:51", "0:36"]
  expect tab.attribute(css(".waiting .patience"), "width") == "41.6"
  wait(60s)
  expect tab.texts(css("[data-guest='The Maestro'] .time-left")) == ["0:00"]
}

// The size of a tolerance's figures on a small phone, in pixels.
const least_figures_px = 8.0

// A badge is 62 units tall, with 22 for its figures.
fn smallest_figures_px(tab: BrowserTab) -> F64 {
  heights_px = tab.bounding_boxes(css(".tag .card")).map(box => box.height)
  (heights_px.min() else panic("there's no badge")) * 22.0 / 62.0
}

test "a tolerance can be read on an upright tablet" {
  tab = start(title: "The gala")
  tab.resize(768, 1024)
  wait(100ms)
  expect smallest_figures_px(tab) >= least_figures_px
}

// The sizes on each side of every breakpoint are here, since that's where a layout is tightest.
const widths = [360, 480, 640, 700, 760, 761, 800, 856, 857, 900, 901, 952, 953, 1024, 1280, 1920]
const heights = [360, 500, 501, 560, 586, 587, 640, 760, 1024, 1400]

test "in any window as large as a small phone's, the badges and the instruments can be read" {
  set_time_limit(5m)
  tab = start(title: "The gala")
  tab.set_frame_rate(10)

  // A rider and a step of three figures give the tower and the gauge their longest readings.
  let_cross(tab)
  hold(tab, "up", 700ms)
  wait(5s)
  expect tab.texts(css(".step"))[0].size == "100 mm high".size

  var too_small = List<(Int, Int)>()
  for width in widths {
    for height in heights {
      if max(width, height) < 640 { continue }
      tab.resize(width, height)
      is_cut_off = tab.overflows_horizontally(css(".gauge, .tower, .switches"))
      if is_cut_off or smallest_figures_px(tab) < least_figures_px {
        too_small.push((width, height))
      }
    }
  }

  expect too_small == []
}
