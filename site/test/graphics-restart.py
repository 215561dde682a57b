#!/usr/bin/env -S python3 -B
# A browser wipes every canvas when its graphics restart, as after a driver's crash.
import time
from chromium import Browser, expect


# Each canvas's side, and a hash of its pixels. It reads a copy, since reading a canvas can change
# how the browser keeps it.
def look(tab):
    return tab.run("""[slice, outside].map(canvas => {
        const side = canvas.width, pen = new OffscreenCanvas(side, side).getContext("2d")
        pen.drawImage(canvas, 0, 0)
        const bytes = pen.getImageData(0, 0, side, side).data
        return [side, bytes.reduce((hash, byte) => 31 * hash + byte | 0)]
    })""")


def look_at_rest(tab):
    expect(lambda: tab.run("!!window.slice && !location.search"), True)
    time.sleep(0.5)
    expect(lambda: tab.run("slice.width > 320 && outside.width > 320"), True)
    return look(tab)


def restart_graphics(browser, tab):
    tab.run("isLost = false; slice.oncontextlost = () => { isLost = true }")
    browser.call("Browser.crashGpuProcess")
    expect(lambda: tab.run("isLost"), True)


def the_pictures_come_back(browser):
    tab = browser.open("/?mold=star&no=12")
    before = look_at_rest(tab)
    restart_graphics(browser, tab)
    expect(lambda: look(tab), before)


def turn(tab, degrees):
    tab.run(f"""{{
        const slider = document.querySelector("[aria-label=Turn]")
        slider.value = {degrees}
        slider.dispatchEvent(new Event("input", {{bubbles: true}}))
    }}""")


# A slider would come back to a cut that's rounded a little differently.
def go_back_to_pin(tab):
    tab.run("document.querySelector('.found').click()")


def they_come_back_in_the_same_cut_whenever_it_happens(browser):
    tab = browser.open("/?mold=box&no=2")
    look_at_rest(tab)
    turn(tab, 20)
    tab.pin_chamber()
    turn(tab, -70)
    go_back_to_pin(tab)
    before = look_at_rest(tab)

    # The knife moves while the canvases are gone.
    turn(tab, -70)
    restart_graphics(browser, tab)
    go_back_to_pin(tab)
    expect(lambda: look(tab), before)

    # It happens again, while the tab is behind another.
    browser.open("/icon.svg")
    expect(lambda: tab.run("document.hidden"), True)
    browser.call("Browser.crashGpuProcess")
    time.sleep(1)
    tab.call("Page.bringToFront")
    expect(lambda: look(tab), before)
    assert tab.texts(".count")[1] == "1 of 3"


for check, *arguments in [
    (the_pictures_come_back,),
    (they_come_back_in_the_same_cut_whenever_it_happens,),
]:
    print(check.__name__, *arguments, flush=True)
    with Browser() as browser:
        check(browser, *arguments)
