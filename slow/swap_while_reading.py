#!/usr/bin/env python3
"""A phone's large photo says that it's being read, and goes with a swap that's made meanwhile.

In a page test, reading takes no time of its own.
"""
import sys

sys.dont_write_bytecode = True
from browser import built_site, open_page

READING = "Your photo is being read"
SAVED = 'JSON.parse(localStorage["stet-account/:unsent/eagle-lion-sketches"])'


def backings(page):
    saved = page.evaluate(SAVED)
    return [saved[side]["backing"].get("creature", "photo") for side in ["near", "far"]]


with built_site() as site, open_page(site) as page:
    page.click("Draw your own")
    page.put_creature("near", "Ram")
    page.click("Swap")
    page.put_creature("near", "Owl")
    page.put_photo("near", 8064, 6048)
    page.click("Swap")
    assert READING in page.evaluate("document.querySelectorAll('.sheet')[1].innerText")

    page.wait_for("the photo", f"!document.body.innerText.includes('{READING}')")
    assert backings(page) == ["ram", "photo"]
    page.click("Undo")
    assert backings(page) == ["photo", "ram"]
    page.click("Undo")
    assert backings(page) == ["owl", "ram"]

print("passed: the photo went with the swap")
