#!/usr/bin/env python3
"""A busy page hears both halves of a double tap before it acts on either, and plants no flag."""
import sys
import time

sys.dont_write_bytecode = True
from support.chromium import Browser, Tab, wait_until

with Browser() as browser:
    tab = Tab(browser)
    tab.ask_for_less_motion()
    tab.call("Emulation.setTouchEmulationEnabled", enabled=True)
    tab.resize(768, 1024)
    tab.visit()
    tab.open_diary(year=1, played=705 * 36_000 - 1, flags=[])
    x, y = tab.middle_of("Turn the page")
    tab.settle()

    browser.send("Runtime.evaluate", tab.session,
                 expression="for (const end = Date.now() + 600; Date.now() < end;);")
    time.sleep(0.3)
    start = time.time() - 0.2
    for kind, points, delay in [("touchStart", 1, 0), ("touchEnd", 0, 0.03),
                                ("touchStart", 1, 0.15), ("touchEnd", 0, 0.18)]:
        browser.send("Input.dispatchTouchEvent", tab.session, type=kind,
                     touchPoints=[{"x": x, "y": y}] * points, timestamp=start + delay)
        time.sleep(0.02)

    wait_until(lambda: tab.text("#clock") == "05:19, year 2", "the page has turned")
    time.sleep(0.5)
    assert tab.text("#flag").startswith("Where will she sink?"), tab.text("#flag")
