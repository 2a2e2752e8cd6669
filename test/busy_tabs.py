#!/usr/bin/env python3
"""What one tab saves while another is busy stands, and so does the busy tab's move."""
import sys

sys.dont_write_bytecode = True
from support.chromium import expect, run_cases
from support.races import (
    FIRST_ROUND, GOLD, HARD_LINK, RIVAL_LINK, expect_win_stands, line_up_win, link_against_link,
    win_against_guide, win_against_link,
)

RELOAD = "Your moves couldn't be saved. Reload to save again."


def a_win_stands_while_a_link_opens(a, b):
    with win_against_link(a):
        with b.busy_visiting(HARD_LINK):
            a.click("Cross")
        b.wait_for_page()


def two_links_that_open_together_are_both_kept(a, b):
    with link_against_link(a):
        with b.busy_visiting(HARD_LINK):
            a.visit(RIVAL_LINK)
        b.wait_for_page()


def a_win_stands_while_the_guide_thinks(a, b):
    with win_against_guide(a, b):
        with b.busy_clicking("Ask the guide"):
            a.click("Cross")
        b.settle()


# The clicks of each kind of move that saves, from MALT SOLE ROPE. The tab is busy before the last.
MOVES = {
    "cross": ["#camel-0-2", "#camel-1-2", "Cross"],
    "win": ["#camel-1-0", "#camel-2-2", "Cross"],
    "undo": ["Undo"],
    "start over": ["Start over"],
    "guide": ["Ask the guide"],
    "open": ["Rounds", "#round-2"],
    "draw": ["Rounds", "Draw 3"],
    "set": ["Rounds", "Set a round", "Set off", "#camel-1-0", "#camel-2-0", "Cross", "Make these"],
    "remove": ["Rounds", "Remove GOLD", "Remove"],
}


def progress(tab):
    if not tab.texts(".rounds"):
        tab.click("Rounds")
    return tab.texts("#fixture, .slab, .strip dd, #verdict, .won, .friendly b")


def a_win_stands_through_any_move(a, b, move, is_same_round):
    if move == "remove":
        b.visit(RIVAL_LINK)
    line_up_win(a)
    if is_same_round:
        b.visit(FIRST_ROUND)
    else:
        b.visit("/?from=SALT-MOLE-ROPE-DUNE&to=MALT-POLE-ROSE-DUNE")
        b.click("#camel-0-0", "#camel-1-0", "Cross")

    b.click(*MOVES[move][:-1])
    before = b.texts("#fixture, #crossings, .friendly b")
    with b.busy_clicking(MOVES[move][-1]):
        a.click("Cross")
    b.settle()

    if is_same_round and move in ["cross", "undo", "start over"]:
        expect(lambda: b.texts("[role=alert]"), [RELOAD])
    else:
        shown = progress(b)
        assert b.texts("[role=alert]") == [], "the busy tab warns"
        assert move == "guide" or b.texts("#fixture, #crossings, .friendly b") != before
        b.visit("/")
        if move == "remove":  # That leaves round 1 as the one last played.
            assert "GOLD" not in "".join(progress(b)), "the friendly is back"
        else:
            expect(lambda: progress(b), shown)
    expect_win_stands(a)


# The page goes as soon as it's free, with no further turn.
LEAVE = "setTimeout = MessagePort.prototype.postMessage = () => {}; location.href = '/icon.svg'"


def a_tab_that_leaves_while_busy_loses_nothing(a, b):
    b.visit("/?from=SALT-MOLE-ROPE-DUNE&to=MALT-POLE-ROSE-DUNE")
    b.click("#camel-0-0", "#camel-1-0", "Cross", "#camel-1-0", "#camel-2-2")
    line_up_win(a)
    with b.busy_clicking("Cross", then=LEAVE):
        a.click("Cross")
    expect(lambda: b.run("location.pathname"), "/icon.svg")

    b.visit("/")
    expect(lambda: b.texts("#fixture, #verdict"), ["Friendly · The Caravanserai", GOLD])
    expect(lambda: b.run("Object.keys(localStorage).sort()"), ["dunes.bookmark", "dunes.cabinet"])
    expect_win_stands(a)
    expect(lambda: a.texts(".won"), ["Gold", "Gold"])


def a_move_that_was_left_gives_way_to_a_later_one(a, b):
    a.visit("/")
    b.visit("/")
    b.click("#camel-0-0", "#camel-1-0")
    b.send("Runtime.evaluate", expression=f"click('Cross'); {LEAVE}")
    expect(lambda: b.run("location.pathname"), "/icon.svg")
    expect(lambda: a.run("Object.keys(localStorage).some(key => key.includes('.left/'))"), True)
    expect(lambda: "".join(a.texts(".slab")), "SALTMOLEROPE")
    a.click("#camel-1-0", "#camel-2-0", "Cross")
    expect(lambda: b.run("'dunes.bookmark' in localStorage"), True)

    b.visit("/")
    expect(lambda: "".join(b.texts("#crossings, .slab, [role=alert]")), "1SALTROLEMOPE")
    expect(lambda: b.run("Object.keys(localStorage)"), ["dunes.bookmark"])


run_cases([
    (a_win_stands_while_a_link_opens,),
    (two_links_that_open_together_are_both_kept,),
    (a_win_stands_while_the_guide_thinks,),
    (a_tab_that_leaves_while_busy_loses_nothing,),
    (a_move_that_was_left_gives_way_to_a_later_one,),
    *((a_win_stands_through_any_move, move, same) for move in MOVES for same in [False, True]),
])
