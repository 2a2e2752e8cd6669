#!/usr/bin/env python3
"""Has one tab save at each of many moments while another really searches. SITE is the built site.

test/busy_tabs.py holds the busy tab, so it never depends on timing. Here a rare failure may be two
saves within a few milliseconds, but one at several delays in a row is a bug.
"""
import os
import sys
import time

sys.dont_write_bytecode = True
sys.path.insert(0, os.path.join(os.path.dirname(__file__), "..", "test"))
from busy_tabs import (
    GUIDE_LINK, HARD_LINK, RIVAL_LINK, expect_win_stands, friendlies, line_up_win, run_cases
)
from support.chromium import expect


def press(tab, key):
    for kind in ["keyDown", "keyUp"]:
        tab.send("Input.dispatchKeyEvent", type=kind, key=key, code=f"Key{key.upper()}")


def start_visit(tab, address):
    tab.send("Page.navigate", url=tab.browser.url + address)


def a_win_stands_while_a_link_opens(a, b, delay):
    line_up_win(a)
    start_visit(b, HARD_LINK)
    time.sleep(delay / 1000)
    press(a, "c")
    time.sleep(1)
    expect_win_stands(a)
    expect(lambda: friendlies(a), ["PANS"])


def two_links_are_both_kept(a, b, delay):
    start_visit(b, HARD_LINK)
    time.sleep(delay / 1000)
    start_visit(a, RIVAL_LINK)
    time.sleep(1)
    a.visit("/")
    a.click("Rounds")
    expect(lambda: friendlies(a), ["GOLD", "PANS"])


# The browser gives a tab the keys that were pressed while it was busy before any other news.
def a_win_stands_while_the_guide_thinks(a, b, delay, keys):
    b.visit(GUIDE_LINK)
    b.click("#camel-0-3", "#camel-3-3", "Cross", "#camel-2-2", "#camel-3-0", "Cross")
    line_up_win(a)
    for key in keys:
        press(b, key)
    time.sleep(delay / 1000)
    press(a, "c")
    time.sleep(1.5)
    expect_win_stands(a)
    b.visit(GUIDE_LINK)
    expect(lambda: b.texts("#crossings"), [str(2 + keys.count("c"))])


def a_slow_device_saves_before_it_animates(a, _):
    a.call("Emulation.setEmulatedMedia", features=[])
    line_up_win(a)
    a.call("Emulation.setCPUThrottlingRate", rate=6)
    a.send("Runtime.evaluate", expression="click('Cross')")
    time.sleep(1)
    assert a.run("'dunes.cabinet' in localStorage"), "the medal isn't saved after a second"


run_cases(
    [(a_slow_device_saves_before_it_animates,)]
    + [(a_win_stands_while_a_link_opens, delay) for delay in range(50, 401, 25)]
    + [(two_links_are_both_kept, delay) for delay in range(0, 301, 20)]
    + [
        (a_win_stands_while_the_guide_thinks, delay, keys)
        for delay in range(50, 451, 50)
        for keys in ["g", "gcgc"]
    ]
)
