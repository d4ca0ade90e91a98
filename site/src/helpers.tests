import test_tabs { BrowserTab, css, wait }

pub fn hold(tab: BrowserTab, key: Str, time: Duration) {
  tab.key_down(key)
  wait(time)
  tab.key_up(key)
}

// The height at which the car is drawn. Its transform is "translate(0 Y)", in centimeters downward.
pub fn drawn_height_mm(tab: BrowserTab) -> Int {
  transform = tab.attribute(css(".cabin"), "transform") else panic("the car has no transform")
  y = transform.replace("translate(0 ", "").replace(")", "").to_float() else panic("{transform}")
  (y * -10.0).round().to_int_clamped()
}
