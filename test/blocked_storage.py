#!/usr/bin/env python3
"""The game can be played in a browser that lets no site save data, and says that it can't save."""
import sys

sys.dont_write_bytecode = True
from support.chromium import expect, run_cases
from support.races import FIRST_ROUND, GOLD

BLOCK_SITE_DATA = {"profile": {"default_content_setting_values": {"cookies": 2}}}
WARNING = "Your moves couldn't be saved."


def a_round_can_be_won(tab, _):
    tab.visit("/")
    assert tab.run("try { localStorage } catch (fault) { fault.name }") == "SecurityError"
    assert tab.texts("[role=alert]") == [], "the page warns before any move"

    tab.visit(FIRST_ROUND + "&run=1121-2133")
    expect(lambda: tab.texts("[role=alert]"), [WARNING])
    tab.click("#camel-0-0", "#camel-1-0", "Cross", "#camel-1-0", "#camel-2-2", "Cross")
    expect(lambda: tab.texts("#verdict"), [GOLD + " You're level with your rival."])
    expect(lambda: tab.texts("[role=alert]"), [WARNING])
    tab.click("Rounds")
    expect(lambda: tab.texts("#round-1 .won"), ["Gold"])


run_cases([(a_round_can_be_won,)], preferences=BLOCK_SITE_DATA)
