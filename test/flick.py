#!/usr/bin/env python3
"""A page glides on after a flick, and a finger that stops it on the slider plants no flag."""
import sys
import time

sys.dont_write_bytecode = True
from support.chromium import Browser, Tab, wait_until


def touch(tab, *spots):
    """The times are given, so that a slow machine's finger is as quick as any other's."""
    start = time.time() - 0.01 * len(spots)
    for i, (x, y) in enumerate(spots):
        tab.call("Input.dispatchTouchEvent", type="touchMove" if i else "touchStart",
                 touchPoints=[{"x": x, "y": y}], timestamp=start + 0.01 * i)
    tab.call("Input.dispatchTouchEvent", type="touchEnd", touchPoints=[],
             timestamp=start + 0.01 * len(spots))


with Browser() as browser:
    tab = Tab(browser)
    tab.ask_for_less_motion()
    tab.call("Emulation.setTouchEmulationEnabled", enabled=True)
    tab.resize(390, 844)
    tab.visit()

    # The glide has room to go on, and the slider stays where it can be found.
    tab.run("""document.body.style.height = '100000px'
        document.querySelector('.slip').style = 'position: fixed; inset: 0 0 auto'""")
    tab.settle()
    x, y = tab.middle_of("Flag")

    touch(tab, *[(200, 800 - 100 * i) for i in range(6)])
    wait_until(lambda: tab.run("scrollY") > 600, "the page glides")
    touch(tab, (x, y))
    tab.settle()
    assert tab.text("#flag").startswith("Where will she sink?"), tab.text("#flag")

    # Once it's still, a tap plants one, even from just outside the slider.
    time.sleep(0.5)
    touch(tab, (x, y + 15))
    wait_until(lambda: tab.text("#flag") == "Your flag is at 10.0 km.", "a tap plants a flag")
