#!/usr/bin/env -S python3 -B
"""The sound plays when its button says so, which a page test can't hear."""
from chromium import Tab, open_browser

SOUND = "[aria-label='Sound']"

# This keeps each tone that the page starts, and its pitch.
LISTENER = """
  const tones = []
  const start = OscillatorNode.prototype.start
  OscillatorNode.prototype.start = function (...args) {
    tones.push({ context: this.context, pitch: this.frequency.value })
    start.apply(this, args)
  }
"""


def press(tab, code, key):
    tab.key_down(code, key)
    tab.key_up(code, key)


def gate_rattles(tab):
    """Works the gate by Space, and says whether that's heard."""
    before = tab.read("tones.length")
    label = tab.text(".gate-button")
    press(tab, "Space", " ")
    tab.wait_frames()
    assert tab.text(".gate-button") != label
    if not tab.read(f"tones.slice({before}).some(tone => tone.pitch == 520)"):
        return False
    tab.until("tones.at(-1).context.state == 'running'")
    return True


def switch_in_second_tab(browser, first, is_on):
    second = Tab(browser)
    second.start_breakfast()
    press(second, "KeyM", "m")
    first.until(f"document.querySelector(`{SOUND}`).ariaPressed == '{str(is_on).lower()}'")
    first.send("Page.bringToFront")
    first.click("dialog .primary")
    first.until("document.querySelector('dialog') == null")


def start_in_silence(browser):
    tab = Tab(browser, preload=LISTENER + "localStorage.setItem('mind-the-step-sound', false)")
    tab.start_breakfast()
    assert tab.attribute(SOUND, "aria-pressed") == "false" and not gate_rattles(tab)
    return tab


with open_browser() as browser:
    tab = start_in_silence(browser)
    switch_in_second_tab(browser, tab, is_on=True)
    assert gate_rattles(tab), "the sound shows as on, but is silent"
    switch_in_second_tab(browser, tab, is_on=False)
    before = tab.read("tones.length")
    assert not gate_rattles(tab) and tab.read("tones.length") == before
