#!/usr/bin/env python3
"""The Back button brings an old copy of the page back to life, which has to catch up."""
import sys

sys.dont_write_bytecode = True
from support.chromium import Browser, Tab

FIGURES = "#date, #clock, #verdict, #parties p, .paces [aria-pressed=true]"
SEPTEMBER = ("Stroll | She rode 14.7 km, 4.7 km past your flag. Within 0.5 km: 0 of 1 flag. | "
             "Next party: 27 September.")


def expect_september(tab):
    assert tab.text(FIGURES) == f"27 September | 11:31, year 1 | {SEPTEMBER}", tab.text(FIGURES)
    assert tab.run("fringe.ariaValueMax") == "520"
    assert tab.run("document.querySelector('.controls button').ariaLabel") == "Play"


for is_playing in [True, False]:
    with Browser() as browser:
        tab = Tab(browser)
        if not is_playing:
            tab.ask_for_less_motion()
        tab.visit()
        if is_playing:
            tab.click("Dawdle")
        tab.run("window.is_old_copy = true")
        tab.visit(browser.address.replace("127.0.0.1", "localhost") + "elsewhere")

        tab.ask_for_less_motion()
        tab.visit()
        tab.click("Flag")
        tab.book("27 September")
        tab.click("Go there")
        expect_september(tab)

        tab.go_back()
        tab.go_back()
        assert tab.run("window.is_old_copy"), "the browser reloaded the page, so this tests nothing"
        tab.settle()
        expect_september(tab)
        assert "carried on elsewhere" in tab.text("#trouble")

        tab.visit()
        expect_september(tab)
