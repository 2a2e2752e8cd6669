#!/usr/bin/env python3
"""What one tab saves while another is busy stands, and so does the busy tab's move."""
import os
import sys

sys.dont_write_bytecode = True
from support.chromium import Browser, expect

FIRST_ROUND = "/?from=SALT-MOLE-ROPE&to=MALT-POLE-ROSE"
HARD_LINK = "/?from=PANS-COTS-DOTE-MARE&to=PANS-COST-RODE-MATE"
RIVAL_LINK = "/?from=gold-sand-tent&to=sold-tang-dent&run=1131-2431-1121"
GUIDE_LINK = "/?from=PATE-CARE-DOME-TINS&to=PATS-CAME-DONE-TIER"
GOLD = "Gold! Home in 2 crossings, which equals the record."
RELOAD = "Your moves couldn't be saved. Reload to save again."


def line_up_win(tab):
    tab.visit(FIRST_ROUND)
    tab.click("#camel-0-0", "#camel-1-0", "Cross", "#camel-1-0", "#camel-2-2")


def expect_win_stands(tab):
    tab.settle()
    expect(lambda: tab.texts("#verdict"), [GOLD])
    tab.visit(FIRST_ROUND)
    expect(lambda: tab.texts("#verdict"), [GOLD])
    tab.click("Rounds")
    expect(lambda: tab.texts("#round-1 .won"), ["Gold"])


def friendlies(tab):
    return sorted(title[:4] for title in tab.texts(".friendly b"))


def a_win_stands_while_a_link_opens(a, b):
    line_up_win(a)
    with b.busy_visiting(HARD_LINK):
        a.click("Cross")
    b.wait_for_page()
    expect_win_stands(a)
    expect(lambda: friendlies(a), ["PANS"])


def two_links_that_open_together_are_both_kept(a, b):
    with b.busy_visiting(HARD_LINK):
        a.visit(RIVAL_LINK)
    b.wait_for_page()
    a.visit("/")
    a.click("Rounds")
    expect(lambda: friendlies(a), ["GOLD", "PANS"])
    a.visit(RIVAL_LINK.partition("&run")[0])
    expect(lambda: a.texts("#rival"), ["3"])


def a_win_stands_while_the_guide_thinks(a, b):
    b.visit(GUIDE_LINK)
    b.click("#camel-0-3", "#camel-3-3", "Cross", "#camel-2-2", "#camel-3-0", "Cross")
    line_up_win(a)
    with b.busy_clicking("Ask the guide"):
        a.click("Cross")
    b.settle()
    expect_win_stands(a)
    b.visit(GUIDE_LINK)
    expect(lambda: "".join(b.texts(".slab, #crossings")), "2PATSCAREDOTEMINE")


# The clicks of each kind of move that saves, from MALT SOLE ROPE. The tab is busy before the last.
MOVES = {
    "cross": ["#camel-0-2", "#camel-1-2", "Cross"],
    "win": ["#camel-1-0", "#camel-2-2", "Cross"],
    "undo": ["Undo"],
    "start over": ["Start over"],
    "guide": ["Ask the guide"],
    "open": ["Rounds", "#round-2"],
    "draw": ["Rounds", "Draw 3"],
    "set": ["Rounds", "Set a round", "Set off", "#camel-1-0", "#camel-2-0", "Cross", "Make these"],
    "remove": ["Rounds", "Remove GOLD", "Remove"],
}


def progress(tab):
    if not tab.texts(".rounds"):
        tab.click("Rounds")
    return tab.texts("#fixture, .slab, .strip dd, #verdict, .won, .friendly b")


def a_win_stands_through_any_move(a, b, move, is_same_round):
    if move == "remove":
        b.visit(RIVAL_LINK)
    line_up_win(a)
    if is_same_round:
        b.visit(FIRST_ROUND)
    else:
        b.visit("/?from=SALT-MOLE-ROPE-DUNE&to=MALT-POLE-ROSE-DUNE")
        b.click("#camel-0-0", "#camel-1-0", "Cross")

    b.click(*MOVES[move][:-1])
    before = b.texts("#fixture, #crossings, .friendly b")
    with b.busy_clicking(MOVES[move][-1]):
        a.click("Cross")
    b.settle()

    if is_same_round and move in ["cross", "undo", "start over"]:
        expect(lambda: b.texts("[role=alert]"), [RELOAD])
    else:
        shown = progress(b)
        assert b.texts("[role=alert]") == [], "the busy tab warns"
        assert move == "guide" or b.texts("#fixture, #crossings, .friendly b") != before
        b.visit("/")
        if move == "remove":  # That leaves round 1 as the one last played.
            assert "GOLD" not in "".join(progress(b)), "the friendly is back"
        else:
            expect(lambda: progress(b), shown)
    expect_win_stands(a)


# The page goes as soon as it's free, with no further turn.
LEAVE = "setTimeout = MessagePort.prototype.postMessage = () => {}; location.href = '/icon.svg'"


def a_tab_that_leaves_while_busy_loses_nothing(a, b):
    b.visit("/?from=SALT-MOLE-ROPE-DUNE&to=MALT-POLE-ROSE-DUNE")
    b.click("#camel-0-0", "#camel-1-0", "Cross", "#camel-1-0", "#camel-2-2")
    line_up_win(a)
    with b.busy_clicking("Cross", then=LEAVE):
        a.click("Cross")
    expect(lambda: b.run("location.pathname"), "/icon.svg")

    b.visit("/")
    expect(lambda: b.texts("#fixture, #verdict"), ["Friendly · The Caravanserai", GOLD])
    expect(lambda: b.run("Object.keys(localStorage).sort()"), ["dunes.bookmark", "dunes.cabinet"])
    expect_win_stands(a)
    expect(lambda: a.texts(".won"), ["Gold", "Gold"])


CASES = [
    (a_win_stands_while_a_link_opens,),
    (two_links_that_open_together_are_both_kept,),
    (a_win_stands_while_the_guide_thinks,),
    (a_tab_that_leaves_while_busy_loses_nothing,),
    *((a_win_stands_through_any_move, move, same) for move in MOVES for same in [False, True]),
]


def run_cases(cases):
    failures = 0
    with Browser(os.environ["SITE"]) as browser:
        for case, *choices in cases:
            with browser.tabs(2) as tabs:
                try:
                    case(*tabs, *choices)
                except AssertionError as fault:
                    browser.may_go.set()
                    print(f"{case.__name__} {choices}: {fault}")
                    failures += 1
    sys.exit(1 if failures else 0)


if __name__ == "__main__":
    run_cases(CASES)
