#!/usr/bin/env -S python3 -B
"""The lever is let go in ways that a page test can't bring about."""
import time

from chromium import Tab, open_browser

FLOOR_MM = 3200


def setting(tab):
    tab.wait_frames()
    return int(tab.attribute("#lever", "aria-valuenow"))


def height_mm(tab):
    return float(tab.attribute(".cabin", "transform").split()[1].rstrip(")")) * -10


def stopped_height_mm(tab):
    tab.until("document.querySelector('.chalk') == null")
    return height_mm(tab)


def crawl_by_number_pad(tab, digit, arrow, expected):
    tab.key_down("ShiftLeft", "Shift", shift=True)
    tab.key_down(f"Numpad{digit}", arrow, shift=True)
    time.sleep(1)
    tab.until(f"document.querySelector('#lever').ariaValueNow == {expected}")
    tab.key_up("ShiftLeft", "Shift")
    tab.key_up(f"Numpad{digit}", digit)
    assert (setting(tab), tab.text(".motor")) == (0, "Off"), f"the pad's {digit} jammed the lever"


with open_browser() as browser:
    tab = Tab(browser)
    tab.start_breakfast()
    crawl_by_number_pad(tab, "8", "ArrowUp", 32)
    assert 0 < stopped_height_mm(tab) < FLOOR_MM

    # The 8 above the letters has nothing to do with the lever, so the car goes on to floor 5.
    tab.key_down("ArrowUp", "ArrowUp")
    tab.key_down("Digit8", "8")
    tab.key_up("Digit8", "8")
    assert setting(tab) > 0 and tab.text(".motor") == "Up"
    while height_mm(tab) < 3.5 * FLOOR_MM:
        assert setting(tab) > 0
    tab.key_up("ArrowUp", "ArrowUp")
    top = stopped_height_mm(tab)

    crawl_by_number_pad(tab, "2", "ArrowDown", -32)
    assert 3 * FLOOR_MM < stopped_height_mm(tab) < top

    # A menu can swallow the mouse's release, and the page then sees it move with no button down.
    lever = tab.middle("#lever")
    tab.send("Input.dispatchMouseEvent", type="mousePressed", button="left", **lever)
    tab.send("Input.dispatchMouseEvent", type="mouseMoved", button="left", x=lever["x"], y=0)
    assert setting(tab) == 100
    tab.send("Input.dispatchMouseEvent", type="mouseMoved", x=lever["x"], y=lever["y"] - 50)
    assert setting(tab) == 0, "the lever follows a mouse that isn't down"
