#!/usr/bin/env python3
"""With the browser's font set larger, the page's fullest states are in order in every window."""
import sys

sys.dont_write_bytecode = True
from support.chromium import Browser, Tab, wait_until

# These include each side of the widths at which the layout changes, for both fonts.
WINDOWS = [(320, 568), (390, 844), (568, 320), (759, 600), (760, 600), (1080, 600), (1152, 600),
           (1153, 500), (1224, 1000), (1225, 500), (1366, 1100), (1920, 950), (2560, 1400)]

faults = []


def look(tab, what, peek=None):
    for font in [20, 24]:
        tab.set_font(font)
        for width, height in WINDOWS:
            tab.resize(width, height)
            tab.settle()
            if peek:
                tab.click(peek)
                assert tab.text(".peek")
            faults.extend(f"{what}, font {font}, {width} by {height}: {fault}"
                          for fault in tab.layout_faults())
            if peek:
                tab.call("Input.dispatchKeyEvent", type="keyDown", key="Escape",
                         windowsVirtualKeyCode=27)
    tab.set_font(16)
    tab.resize(1280, 800)
    tab.settle()


def fill_storage(tab):
    tab.run("Storage.prototype.setItem = () => { throw new Error('full') }")


with Browser() as browser:
    tab = Tab(browser)
    tab.ask_for_less_motion()
    tab.visit()
    tab.run("localStorage.diary = 'moo'")
    tab.visit()
    fill_storage(tab)
    tab.click("Next tide")
    look(tab, "with both troubles")

    # 21 January's party is a washout in a flood, and there's another to come.
    tab.visit()
    tab.open_diary(year=1, played=39 * 36_000 + 4_000, flags=[[39, 200]], parties=[20, 272])
    fill_storage(tab)
    tab.click("Next tide")
    assert "River in flood" in tab.text("#outlook") and tab.text("article:first-of-type .party")
    look(tab, "with the fullest slip")

    tab.run("fringe.focus()")
    tab.call("Input.dispatchKeyEvent", type="keyDown", key="ArrowLeft")
    assert tab.text(".notebook h2") == "Looking back"
    look(tab, "looking back at a party")

    tab.visit()
    tab.open_diary(year=1, played=118 * 36_000 + 8_900, flags=[], parties=[20, 269, 279])
    tab.click("Trot")
    wait_until(lambda: tab.text(".whisper"), "it slows down")
    tab.click("Pause")
    look(tab, "slowing down")

    tab.open_diary(year=9999, played=4_000, flags=[], parties=[256, 263, 270])
    tab.click("Go there")
    tab.click("Plan a party")
    look(tab, "in the almanac")
    tab.click("Close")

    tab.open_diary(year=1, played=705 * 36_000 - 1, flags=[[704, 200]], parties=[20])
    look(tab, "at the year's end")
    look(tab, "in a peek", peek="The Teapot")
    tab.click("Start over")
    look(tab, "asking to start over")

assert not faults, "\n".join([f"{len(faults)} faults:"] + faults)
