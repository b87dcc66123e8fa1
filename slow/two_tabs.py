#!/usr/bin/env python3
"""With room for strokes but not for a photo, a tab that has the photo gives way to another.

A page test's full storage refuses every save, so it can't set this up.
"""
import sys

sys.dont_write_bytecode = True
from browser import built_site, open_page

UNSAVED = "The pads aren’t saved."
FAR_ROWS = [0.2, 0.5, 0.8]


def red_at(side, across, down):
    canvas = f"""document.querySelector("[aria-label='The {side} picture']")"""
    return f"{canvas}.getContext('2d').getImageData({800 * across}, {800 * down}, 1, 1).data[0]"


def draw_line(page, side, down):
    page.send("Page.bringToFront")
    page.drag(side, [(0.4, down), (0.6, down)])


def wait_for_lines(page, side, rows):
    page.send("Page.bringToFront")
    for down in rows:
        page.wait_for(f"a line on the {side} pad", f"{red_at(side, 0.5, down)} < 50")


with built_site() as site, open_page(site) as page:
    page.click("Draw your own")
    page.fill_storage(room=100_000)
    page.put_photo("near", 4000, 3000)
    page.wait_for_words(UNSAVED)

    other = page.open_another_tab()
    other.click("Draw your own")
    for down in FAR_ROWS:
        draw_line(other, "far", down)

    wait_for_lines(page, "far", FAR_ROWS)
    page.wait_for_words("your unsaved changes here were dropped")
    assert page.evaluate(red_at("near", 0.1, 0.5)) == 255, "the photo is still there"
    assert UNSAVED not in page.evaluate("document.body.innerText")

    draw_line(page, "near", 0.3)
    page.reload()
    page.click("Draw your own")
    for tab in [page, other]:
        wait_for_lines(tab, "near", [0.3])
        wait_for_lines(tab, "far", FAR_ROWS)

print("passed: both tabs have all four strokes")
