#!/usr/bin/env python3
"""Has one tab save at each of many moments while another really searches. SITE is the built site.

test/busy_tabs.py holds the busy tab, so it never depends on timing. Here a rare failure may be two
saves within a few milliseconds, but one at several delays in a row is a bug.
"""
import os
import sys
import time

sys.dont_write_bytecode = True
sys.path.insert(0, os.path.join(os.path.dirname(__file__), "..", "test"))
from support.chromium import run_cases
from support.races import (
    HARD_LINK, RIVAL_LINK, line_up_win, link_against_link, win_against_guide, win_against_link
)


def press(tab, key):
    for kind in ["keyDown", "keyUp"]:
        tab.send("Input.dispatchKeyEvent", type=kind, key=key, code=f"Key{key.upper()}")


def start_visit(tab, address):
    tab.send("Page.navigate", url=tab.browser.url + address)


def a_win_stands_while_a_link_opens(a, b, delay):
    with win_against_link(a):
        start_visit(b, HARD_LINK)
        time.sleep(delay / 1000)
        press(a, "c")
        time.sleep(1)


def two_links_are_both_kept(a, b, delay):
    with link_against_link(a):
        start_visit(b, HARD_LINK)
        time.sleep(delay / 1000)
        start_visit(a, RIVAL_LINK)
        time.sleep(1)


# The browser gives a tab the keys that were pressed while it was busy before any other news.
def a_win_stands_while_the_guide_thinks(a, b, delay, keys):
    with win_against_guide(a, b, followed=keys.count("c")):
        for key in keys:
            press(b, key)
        time.sleep(delay / 1000)
        press(a, "c")
        time.sleep(1.5)


def a_slow_device_saves_before_it_animates(a, _):
    a.call("Emulation.setEmulatedMedia", features=[])
    line_up_win(a)
    a.call("Emulation.setCPUThrottlingRate", rate=6)
    a.send("Runtime.evaluate", expression="click('Cross')")
    time.sleep(1)
    assert a.run("'dunes.cabinet' in localStorage"), "the medal isn't saved after a second"


run_cases(
    [(a_slow_device_saves_before_it_animates,)]
    + [(a_win_stands_while_a_link_opens, delay) for delay in range(50, 401, 25)]
    + [(two_links_are_both_kept, delay) for delay in range(0, 301, 20)]
    + [
        (a_win_stands_while_the_guide_thinks, delay, keys)
        for delay in range(50, 451, 50)
        for keys in ["g", "gcgc"]
    ]
)
