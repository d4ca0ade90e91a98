// What the tests of the page share: starting a shift, working its controls, and reading it back.
import test_tabs { BrowserTab, css, open_tab, wait }
import ./rules/guests { Guest }
import ./staging { GuestList }

// These guests take the place of any shift's own.
pub data Chosen { list: List<Guest> }

pub Chosen is GuestList {
  fn chosen(self) -> List<Guest>? { @list }
}

// Sound would move each test into Chromium, which is several times slower.
pub fn mute(tab: BrowserTab) { tab.store(:local, "mind-the-step-sound", "false") }

pub fn open_menu() -> BrowserTab {
  tab = open_tab("/")
  mute(tab)
  tab
}

pub fn start(title: Str = "Breakfast") -> BrowserTab {
  tab = open_menu()
  tab.click("Work the shift: {title}")
  tab
}

pub fn start_full_house(number: Int) -> BrowserTab {
  tab = open_menu()
  tab.type("Number", "{number}")
  tab.click("Work the shift: Full house")
  tab
}

pub fn end_shift(tab: BrowserTab) {
  tab.click("Pause")
  tab.click("End the shift")
}

// All that can take the focus during a shift, apart from a list of guests who are out of sight.
pub const controls = ["Sound", "Pause", "Lever", "Open the gate", "Inch up", "Inch down", "Dismiss"]

// A pause saves the takings, and the notice that they couldn't be saved is drawn outside the game.
pub fn raise_notice(tab: BrowserTab) {
  tab.set_storage_full(true)
  tab.click("Pause")
  tab.click("Carry on")
  if not tab.is_visible("Dismiss") { panic("there's no notice") }
}

// What a key and a button both work, and what's on the page once it's on. A second press undoes it.
pub table Switch | key: Str | button: Str            | effect: Str {
  gate           | "space"  | ".gate-button"         | ".motor.cut"
  sound          | "m"      | "[aria-label='Sound']" | "[aria-label='Sound'][aria-pressed='true']"
  pause          | "escape" | "[aria-label='Pause']" | "dialog"
}

// The lever's drawing has its knob here, and each percent of the setting is 1.18 higher up. Its
// plate goes on a little past 100.
const knob_x = 210.0

fn y_for(percent: Int) -> F64 { F64(percent) * -1.18 }

pub fn touch_lever(tab: BrowserTab, percent: Int, finger: Int = 1) {
  tab.finger_down("Lever", knob_x, y_for(percent), finger: finger)
}

pub fn slide_lever(tab: BrowserTab, percent: Int, finger: Int = 1, sideways: F64 = 0.0) {
  tab.finger_move("Lever", knob_x + sideways, y_for(percent), finger: finger)
}

pub fn point_at_lever(tab: BrowserTab, percent: Int) {
  tab.point_at("Lever", knob_x, y_for(percent))
}

pub fn hold(tab: BrowserTab, key: Str, time: Duration) {
  tab.key_down(key)
  wait(time)
  tab.key_up(key)
}

pub fn setting(tab: BrowserTab) -> Int? { tab.attribute("Lever", "aria-valuenow")?.to_int() }

// This waits for two frames, even at the ten a second that the slower tests run at.
pub fn settled_setting(tab: BrowserTab) -> Int? {
  wait(200ms)
  setting(tab)
}

pub fn step(tab: BrowserTab) -> Text { tab.texts(css(".step")).join("") }

// This waits for an inch to end, and for the car to stop bouncing.
pub fn settled_step(tab: BrowserTab) -> Text {
  wait(4s)
  step(tab)
}

pub fn motor(tab: BrowserTab) -> Text { tab.texts(css(".motor")).join("") }

pub fn advice_line(tab: BrowserTab) -> Text { tab.texts(css(".advice")).join("") }

// Each floor in the column that someone wants, and then how many want to get in or out there.
pub fn calls(tab: BrowserTab) -> List<Text> { tab.texts(css(".tower .wanted :is(.sign, b)")) }

pub fn attributes(tab: BrowserTab, selector: Str, names: [Str]) -> List<Text> {
  names.map(name => tab.attribute(css(selector), name) else "missing")
}

pub fn drawn_height_mm(tab: BrowserTab) -> Int { drawn_mm(tab, ".cabin") }

// The height of a part of the scene. Its transform is "translate(0 Y)", in centimeters downward.
pub fn drawn_mm(tab: BrowserTab, selector: Str) -> Int {
  transform = tab.attribute(css(selector), "transform") else panic("it has no transform")
  y = transform.replace("translate(0 ", "").replace(")", "").to_float() else panic("{transform}")
  (y * -10.0).round().to_int_clamped()
}

// How much of the car's 261 cm the gate is drawn across.
pub fn drawn_gate_cm(tab: BrowserTab) -> Int {
  path = tab.attribute(css(".gate-post"), "d") else panic("the gate has no post")
  (path.split(' ').list()[1].to_float() else panic("{path}")).round().to_int_clamped()
}

fn gap_mm(tab: BrowserTab, floor: Int) -> Int { (floor - 1) * 3200 - drawn_height_mm(tab) }

// Levels the car at a floor as a careful player would, by the keys and by what's drawn.
pub fn drive_to(tab: BrowserTab, floor: Int, within_mm: Int = 3, step_mm: Int = 0) {
  for _ in 0..40 {
    gap = gap_mm(tab, floor) + step_mm
    if gap.abs() <= within_mm { return }
    key = if gap > 0 { "up" } else { "down" }
    if gap.abs() > 250 {
      cruise(tab, floor, key)
    } else {
      hold(tab, key, Duration.from_ms((F64(gap.abs()).cbrt() * 90.0).to_int_clamped()))
    }

    wait(2500ms)
  }

  panic("the car never came level with floor {floor}")
}

fn cruise(tab: BrowserTab, floor: Int, key: Str) {
  tab.key_down(key)
  while gap_mm(tab, floor).abs() > 4500 { wait(200ms) }
  tab.key_down("shift")
  while gap_mm(tab, floor).abs() > 60 { wait(100ms) }
  tab.key_up(key)
  tab.key_up("shift")
}

// Opens the gate for long enough to let this many cross, and shuts it.
pub fn let_cross(tab: BrowserTab, guests: Int = 1) {
  tab.press("space")
  wait(400ms + 1200ms * guests)
  tab.press("space")
  wait(500ms)
}
