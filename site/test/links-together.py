#!/usr/bin/env -S python3 -B
# Real tabs run at the same time, each with its own copy of the storage.
import json, time
from chromium import Browser, expect

STAR, HEART = "/?mold=star&no=12", "/?mold=heart&no=40"
SPIKY = "/?mold=mine&no=7&handles=120,80,120,80,120,80,120,80,120,80,120,80&twist=90&flesh=red"


def entries(tab):
    return json.loads(tab.run("localStorage.plots ?? '{}'")).get("by_mold", {})


def saved(tab):
    return {mold: (plot["number"], len(plot["pinned"])) for mold, plot in entries(tab).items()}


def settle(*tabs):
    for tab in tabs:
        expect(lambda: (len(tab.texts(".specimen")), tab.run("location.search")), (1, ""))
    time.sleep(0.5)


def shown(*tabs):
    return [name for tab in tabs for name in tab.texts(".specimen")]


def open_ripe_box(browser):
    tab = browser.open("/?mold=box&no=2")
    settle(tab)
    expect(lambda: tab.run("slice.width > 320"), True)
    return tab


def two_links_keep_both_melons(browser, seconds_apart, seconds_for_script):
    browser.hold_back_script(seconds_for_script)
    star = browser.open(STAR, behind=True)
    time.sleep(seconds_apart)
    heart = browser.open(HEART, behind=True)
    settle(star, heart)
    expect(lambda: shown(star, heart), ["Star melon no. 12", "Heart melon no. 40"])
    later = browser.open("/", behind=True)
    settle(later)
    expect(lambda: saved(later), {"star": (12, 0), "heart": (40, 0)})


def a_pin_outlasts_a_link(browser, seconds_later):
    box = open_ripe_box(browser)
    link = browser.open(SPIKY, behind=True)
    time.sleep(seconds_later)
    box.pin_chamber()
    settle(link)
    expect(lambda: saved(box), {"box": (2, 1), "mine": (7, 0)})
    box.call("Page.reload")
    expect(lambda: saved(box), {"box": (2, 1), "mine": (7, 0)})
    assert entries(link)["mine"]["design"]["shape"] == {"handles": [120, 80] * 6, "twist_degrees": 90}


def two_links_to_one_mold_agree(browser):
    browser.hold_back_script(1)
    tabs = [browser.open(f"/?mold=star&no={number}", behind=True) for number in [12, 40]]
    settle(*tabs)
    expect(lambda: shown(*tabs) in [["Star melon no. 12"] * 2, ["Star melon no. 40"] * 2], True)


def a_link_asks_about_a_pin_made_while_it_loaded(browser):
    box, link = open_ripe_box(browser), browser.open("/icon.svg", behind=True)
    with link.stalled_at("/?mold=box&no=7"):
        box.pin_chamber()
        time.sleep(0.2)
    expect(lambda: link.texts("dialog h2"), ["Grow Box melon no. 7 from this link?"])
    assert saved(box) == saved(link) == {"box": (2, 1)}


for check, *arguments in [
    (two_links_keep_both_melons, 0.1, 0),
    (two_links_keep_both_melons, 1, 3),
    (a_pin_outlasts_a_link, 0.05),
    (a_pin_outlasts_a_link, 0.2),
    (a_pin_outlasts_a_link, 0.4),
    (two_links_to_one_mold_agree,),
    (a_link_asks_about_a_pin_made_while_it_loaded,),
]:
    print(check.__name__, *arguments, flush=True)
    with Browser() as browser:
        check(browser, *arguments)
