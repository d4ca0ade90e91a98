import test_tabs { BrowserTab, css, wait }

pub fn hold(tab: BrowserTab, key: Str, time: Duration) {
  tab.key_down(key)
  wait(time)
  tab.key_up(key)
}

pub fn drawn_height_mm(tab: BrowserTab) -> Int { drawn_mm(tab, ".cabin") }

// The height of a part of the scene. Its transform is "translate(0 Y)", in centimeters downward.
pub fn drawn_mm(tab: BrowserTab, selector: Str) -> Int {
  transform = tab.attribute(css(selector), "transform") else panic("it has no transform")
  y = transform.replace("translate(0 ", "").replace(")", "").to_float() else panic("{transform}")
  (y * -10.0).round().to_int_clamped()
}
