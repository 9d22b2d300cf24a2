#!/usr/bin/env python3
"""With the browser's font set larger, real clicks on the buttons work, in five tight windows."""
import sys

sys.dont_write_bytecode = True
from support.chromium import Browser, Tab

with Browser() as browser:
    tab = Tab(browser)
    tab.ask_for_less_motion()
    tab.visit()
    for font, width, height in [(20, 1366, 650), (20, 1280, 600), (24, 1366, 650),
                                (24, 1920, 950), (24, 320, 568)]:
        where = f"with a font of {font} in {width} by {height}"
        tab.set_font(font)
        tab.resize(width, height)
        tab.open_diary(year=1, played=4_000, flags=[[0, 100]], parties=[75, 269])
        for presses in [["Go there"], ["Next tide", "Go there"]]:
            for button in presses:
                tab.click(button)
            tab.click("Plan a party")
            assert tab.text(".almanac"), f"Plan a party takes no click {where}"
            tab.click("Close")
            tab.click("Start over")
            assert "Start over?" in tab.text("dialog"), f"Start over takes no click {where}"
            tab.click("No")
            assert not tab.layout_faults(), (where, tab.layout_faults())

        assert tab.text(".slip h2") == "Next bore: 27 September, 12:21"
        assert tab.text("article:first-of-type h3").startswith("26 September, 23:56")
