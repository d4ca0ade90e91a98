#!/usr/bin/env -S python3 -B
"""When the sound plays and the gate rattles, which a page test can't hear."""
import time

from chromium import Tab, open_browser

SOUND = "[aria-label='Sound']"
SPACE = ("Space", " ")
W = ("KeyW", "w")

# This keeps each tone that the page starts, and whether it has turned up the motor's hum.
LISTENER = """
  const tones = []
  const start = OscillatorNode.prototype.start
  OscillatorNode.prototype.start = function (...args) {
    tones.push({ context: this.context, pitch: this.frequency.value })
    start.apply(this, args)
  }

  let has_hummed = false
  const glide = AudioParam.prototype.setTargetAtTime
  AudioParam.prototype.setTargetAtTime = function (value, ...args) {
    has_hummed ||= value == 0.09
    return glide.call(this, value, ...args)
  }
"""


def gate_rattles(tab):
    """Works the gate by Space, and says whether that's heard."""
    before = tab.read("tones.length")
    label = tab.text(".gate-button")
    tab.press(*SPACE)
    tab.wait_frames()
    assert tab.text(".gate-button") != label
    if not tab.read(f"tones.slice({before}).some(tone => tone.pitch == 520)"):
        return False
    tab.until("tones.at(-1).context.state == 'running'")
    return True


def switch_in_second_tab(browser, first, is_on):
    second = Tab(browser)
    second.start_breakfast()
    second.press("KeyM", "m")
    first.until(f"document.querySelector(`{SOUND}`).ariaPressed == '{str(is_on).lower()}'")
    first.send("Page.bringToFront")
    first.click("dialog .primary")
    first.until("document.querySelector('dialog') == null")


def start_in_silence(browser):
    tab = Tab(browser, preload=LISTENER + "localStorage.setItem('mind-the-step-sound', false)")
    tab.start_breakfast()
    assert tab.attribute(SOUND, "aria-pressed") == "false"
    return tab


def touch(tab, kind, *points):
    tab.send("Input.dispatchTouchEvent", type=kind, touchPoints=points)


def tap(tab, selector):
    touch(tab, "touchStart", tab.middle(selector))
    touch(tab, "touchEnd")


def above_brake(tab):
    middle = tab.middle("#lever")
    return {**middle, "y": middle["y"] - 40}


# Each of these makes a noise: the gate's rattle or the motor's hum.
INPUTS = {
    "Space": lambda tab: tab.press(*SPACE),
    "an arrow": lambda tab: tab.key_down("ArrowUp", "ArrowUp"),
    "a click": lambda tab: tab.click(".gate-button"),
    "a screen reader's click": lambda tab: tab.read("document.querySelector('.gate-button').click()"),
    "a tap": lambda tab: tap(tab, ".gate-button"),
    "a tap on an inch": lambda tab: tap(tab, ".inch"),
    "a finger on the lever": lambda tab: touch(tab, "touchStart", above_brake(tab)),
    "the mouse on the lever": lambda tab: tab.send(
        "Input.dispatchMouseEvent", type="mousePressed", button="left", **above_brake(tab)
    ),
}


def check_next_input_is_heard(browser, other, name, is_suspended):
    tab = start_in_silence(browser)
    other.read("localStorage.setItem('mind-the-step-sound', true)")
    tab.until(f"document.querySelector(`{SOUND}`).ariaPressed == 'true'")
    if is_suspended:
        # A phone does this to a tab that has been left.
        tab.press("KeyX", "x")
        tab.until("tones[0].context.state == 'running'")
        tab.read("tones[0].context.suspend()")

    INPUTS[name](tab)
    tab.wait_frames()
    assert tab.read("has_hummed || tones.some(tone => tone.pitch == 520)"), f"{name} was silent"
    tab.until("tones.every(tone => tone.context.state == 'running')")
    tab.send("Page.close")


def rattles_from(tab, key):
    """Presses a key, and counts the gate's rattles until the gate and any inch are done."""
    before = tab.read("tones.length")
    tab.press(*key)
    time.sleep(2)
    tab.until("document.querySelector('.unfinished') == null")
    tab.wait_frames()

    # Three of a rattle's tones have this pitch.
    return tab.read(f"tones.slice({before}).filter(tone => tone.pitch == 520).length") / 3


def check_when_gate_rattles(browser):
    tab = Tab(browser, preload=LISTENER + "localStorage.setItem('mind-the-step-sound', true)")
    tab.start_breakfast()
    assert [rattles_from(tab, key) for key in [W, SPACE, W, SPACE]] == [0, 1, 2, 1]

    tab.key_down("ArrowUp", "ArrowUp")
    time.sleep(0.5)
    tab.until("document.querySelector('.motor').textContent == 'Up'")
    assert rattles_from(tab, SPACE) == 0, "a locked gate rattled"
    assert tab.text(".gate-button") == "Open the gate"
    tab.send("Page.close")


with open_browser() as browser:
    check_when_gate_rattles(browser)

    other = Tab(browser)
    for is_suspended in [False, True]:
        for name in INPUTS:
            check_next_input_is_heard(browser, other, name, is_suspended)

    tab = start_in_silence(browser)
    assert not gate_rattles(tab)
    switch_in_second_tab(browser, tab, is_on=True)
    assert gate_rattles(tab), "the sound shows as on, but is silent"
    switch_in_second_tab(browser, tab, is_on=False)
    before = tab.read("tones.length")
    assert not gate_rattles(tab) and tab.read("tones.length") == before
