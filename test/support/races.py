"""The races between two tabs that test/busy_tabs.py and slow/busy_tabs_by_the_clock.py both run.

Each sets its tabs up, lets the caller's block make their moves overlap, and then checks the saves.
"""
from contextlib import contextmanager

from .chromium import expect

FIRST_ROUND = "/?from=SALT-MOLE-ROPE&to=MALT-POLE-ROSE"
HARD_LINK = "/?from=PANS-COTS-DOTE-MARE&to=PANS-COST-RODE-MATE"
RIVAL_LINK = "/?from=gold-sand-tent&to=sold-tang-dent&run=1131-2431-1121"
GUIDE_LINK = "/?from=PATE-CARE-DOME-TINS&to=PATS-CAME-DONE-TIER"
GOLD = "Gold! Home in 2 crossings, which equals the record."


def line_up_win(tab):
    tab.visit(FIRST_ROUND)
    tab.click("#camel-0-0", "#camel-1-0", "Cross", "#camel-1-0", "#camel-2-2")


def expect_win_stands(tab):
    tab.settle()
    expect(lambda: tab.texts("#verdict"), [GOLD])
    tab.visit(FIRST_ROUND)
    expect(lambda: tab.texts("#verdict"), [GOLD])
    tab.click("Rounds")
    expect(lambda: tab.texts("#round-1 .won"), ["Gold"])


def friendlies(tab):
    return sorted(title[:4] for title in tab.texts(".friendly b"))


@contextmanager
def win_against_link(a):
    """The block has `a` cross while another tab opens HARD_LINK."""
    line_up_win(a)
    yield
    expect_win_stands(a)
    expect(lambda: friendlies(a), ["PANS"])


@contextmanager
def link_against_link(a):
    """The block has `a` open RIVAL_LINK while another tab opens HARD_LINK."""
    yield
    a.visit("/")
    a.click("Rounds")
    expect(lambda: friendlies(a), ["GOLD", "PANS"])
    a.visit(RIVAL_LINK.partition("&run")[0])
    expect(lambda: a.texts("#rival"), ["3"])


@contextmanager
def win_against_guide(a, b, followed=0):
    """The block has `a` cross while `b` asks the guide, and makes `followed` of her crossings."""
    b.visit(GUIDE_LINK)
    b.click("#camel-0-3", "#camel-3-3", "Cross", "#camel-2-2", "#camel-3-0", "Cross")
    line_up_win(a)
    yield
    expect_win_stands(a)
    b.visit(GUIDE_LINK)
    expect(lambda: b.texts("#crossings"), [str(2 + followed)])
    if followed == 0:
        expect(lambda: "".join(b.texts(".slab")), "PATSCAREDOTEMINE")
