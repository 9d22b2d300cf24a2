#!/usr/bin/env python3
"""When the browser's graphics restart, it gives the canvases back blank."""
import sys

sys.dont_write_bytecode = True
from support.chromium import Browser, Tab, wait_until

# With these, canvases are drawn in the graphics process, even on a machine that has no GPU.
FLAGS = ["--use-gl=angle", "--use-angle=swiftshader", "--enable-unsafe-swiftshader",
         "--enable-gpu-rasterization", "--ignore-gpu-blocklist",
         "--disable-gpu-process-crash-limit", "--disable-domain-blocking-for-3d-apis"]


def pictures(tab):
    return tab.run("""Object.fromEntries([...document.querySelectorAll('canvas')]
        .map(canvas => [canvas.id, canvas.toDataURL()]))""")


def restart_graphics(tab):
    tab.run("""window.lost = new Set(document.querySelectorAll('canvas'))
        for (const canvas of lost) canvas.oncontextrestored = () => lost.delete(canvas)""")
    tab.browser.call("Browser.crashGpuProcess")
    wait_until(lambda: tab.run("lost.size") == 0, "the browser gives every canvas back")
    tab.settle()


def expect_pictures(tab, wanted):
    now = pictures(tab)
    changed = [name for name in wanted if now[name] != wanted[name]]
    assert not changed, f"these canvases haven't come back: {changed}"


with Browser(*FLAGS) as browser:
    tab = Tab(browser)
    tab.ask_for_less_motion()
    tab.visit()
    tab.open_diary(year=1, played=300 * 36_000 + 4_000, flags=[[300, 70]])
    assert tab.text("#date, #clock") == "5 June | 15:00, year 1"
    tab.click("The Teapot")
    tab.settle()
    before, kept = pictures(tab), tab.run("localStorage.diary")
    assert "section" in before

    restart_graphics(tab)
    expect_pictures(tab, before)
    assert tab.text("#date, #clock") == "5 June | 15:00, year 1"
    assert tab.run("localStorage.diary") == kept

    # It's the same a second time, in the middle of play. A reload shows how it should all look.
    tab.click("The Teapot")
    tab.click("Dawdle")
    restart_graphics(tab)
    tab.click("Pause")
    after = pictures(tab)
    tab.visit()
    del after["action"]  # The cows and the weather go by how long the page has been playing.
    expect_pictures(tab, after)
