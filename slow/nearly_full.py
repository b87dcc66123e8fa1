#!/usr/bin/env python3
"""With room to replace her result but none to keep her flip, a run without one doesn't cost her it.

A page test's full storage refuses every save, so it can't set this up.
"""
import json
import sys

sys.dont_write_bytecode = True
from browser import built_site, open_page

TRIALS = [
    {"fine": animal, "size": size}
    for animal in ["eagle", "lion", "owl", "panda", "wolf", "ram"]
    for size in [40, 60, 90, 140, 210, 320]
]

RUN_OF_73 = {"trials": TRIALS, "readings": ["coarse" if it["size"] < 73 else "fine" for it in TRIALS]}


def text_of(page, selector):
    return page.wait_for(selector, f"document.querySelector('{selector}')?.textContent")


def basis(page):
    page.click("Draw your own")
    return text_of(page, ".basis")


with built_site() as site, open_page(site) as page:
    assert "a guess" in basis(page)
    page.evaluate(f"""
        localStorage["stet-account/:unsent/eagle-lion-run"] = `{json.dumps({"run": RUN_OF_73})}`
    """)
    page.fill_storage(room=200)
    page.reload()
    page.click("Find your flip")
    page.click("Go again")

    # Going by one button never finds a size.
    for number in range(1, 37):
        page.wait_for(f"question {number}", f"""
            ["Glimpse {number} of", "Which did you see?"].every(it => document.body.innerText.includes(it))
        """)
        page.evaluate("document.querySelector('.answers button').click()")

    assert text_of(page, "#verdict") == "No clear flip this time."
    assert "This result isn’t saved" in text_of(page, ".results")
    assert "73 pixels, from an earlier run" in basis(page)
    assert "couldn't be saved" in text_of(page, "body"), "storage wasn't full"
    page.reload()
    assert "73 pixels" in basis(page), "her flip was lost"

print("passed: her flip is kept when storage is nearly full")
