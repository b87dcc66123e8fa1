#!/usr/bin/env python3
"""No scroll bar shows beside a poster. A page test's browser never has one that takes up room."""
import sys

sys.dont_write_bytecode = True
from browser import built_site, open_page

SCROLL_BAR = "innerWidth - document.documentElement.clientWidth"
POSTER = "document.querySelector('dialog')"

with built_site() as site, open_page(site) as page:
    page.click("Draw your own")
    page.click("Try an example")
    for room in ["Draw your own", "Look"]:
        page.click(room)
        page.wait_for("the page's scroll bar", SCROLL_BAR)
        page.evaluate("scrollTo(0, 30)")
        page.click("Show a friend")
        page.wait_for("a poster that covers the window", f"""
            [[0, 0], [1279, 0], [0, 799], [1279, 799]]
                .every(([x, y]) => {POSTER}?.contains(document.elementFromPoint(x, y)))
        """)
        assert page.evaluate(SCROLL_BAR) == 0, "the page's scroll bar shows"
        assert page.evaluate(f"{POSTER}.clientWidth") == 1280, "the poster has a scroll bar"
        page.click("Close")
        page.wait_for("the page's scroll bar, after the poster", SCROLL_BAR)
        assert page.evaluate("scrollY") == 30, "the page lost its place"

print("passed: a poster covers the window")
