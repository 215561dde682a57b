#!/usr/bin/env -S python3 -B
# A browser wipes every canvas when its graphics restart, as after a driver's crash.
import hashlib, time
from chromium import Browser, expect


def is_sharp(tab):
    return tab.run("window.slice?.width > 320 && window.outside?.width > 320")


# This goes by the screen, since reading a canvas can change how the browser keeps it.
def look(tab):
    return hashlib.sha256(tab.call("Page.captureScreenshot")["data"].encode()).hexdigest()


def look_at_rest(tab):
    expect(lambda: is_sharp(tab), True)
    before = None
    while before != (seen := look(tab)):
        before = seen
        time.sleep(0.5)
    return seen


def restart_graphics(browser, tab):
    tab.run("isLost = false; slice.oncontextlost = () => { isLost = true }")
    browser.call("Browser.crashGpuProcess")
    expect(lambda: tab.run("isLost"), True)


def the_pictures_come_back(browser):
    tab = browser.open("/?mold=star&no=12")
    before = look_at_rest(tab)
    restart_graphics(browser, tab)
    expect(lambda: look(tab), before)


def slide(tab, label, amount):
    tab.run(f"""{{
        const slider = document.querySelector("[aria-label={label}]")
        slider.value = {amount}
        slider.dispatchEvent(new Event("input", {{bubbles: true}}))
    }}""")


def they_come_back_in_the_same_cut_whenever_it_happens(browser):
    tab = browser.open("/?mold=box&no=2")
    look_at_rest(tab)
    tab.pin_chamber()
    slide(tab, "Turn", 40)
    before = look_at_rest(tab)

    # The knife moves while the canvases are gone.
    slide(tab, "Turn", -70)
    restart_graphics(browser, tab)
    slide(tab, "Turn", 40)
    expect(lambda: look(tab), before)

    # It happens again, while the tab is behind another.
    browser.open("/icon.svg")
    expect(lambda: tab.run("document.hidden"), True)
    browser.call("Browser.crashGpuProcess")
    time.sleep(1)
    tab.call("Page.bringToFront")
    expect(lambda: look(tab), before)


for check, *arguments in [
    (the_pictures_come_back,),
    (they_come_back_in_the_same_cut_whenever_it_happens,),
]:
    print(check.__name__, *arguments, flush=True)
    with Browser() as browser:
        check(browser, *arguments)
