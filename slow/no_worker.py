#!/usr/bin/env python3
"""The page makes the very same pictures by itself when its worker's script can't be loaded."""
import json
import sys

sys.dont_write_bytecode = True
from browser import built_site, open_page

PAIRS = {
    "Griffin": ("an eagle", "a lion"),
    "Owlbear": ("an owl", "a panda"),
    "Wolf in wool": ("a wolf", "a ram"),
}


def painted(page, label):
    return page.wait_for(f"“{label}”", f"""(() => {{
        const canvas = document.querySelector(`.wall canvas[aria-label={json.dumps(label)}]`);
        return canvas?.width > 1 && canvas.ariaBusy != "true" && canvas.toDataURL();
    }})()""")


def every_blend(page):
    blends = []
    for title, (first, second) in PAIRS.items():
        page.click(title)
        for near, far in [(first, second), (second, first)]:
            blends.append(painted(page, f"A blend with {near} in its lines and {far} in its blur"))
            page.click("Swap near and far")

    page.click("Draw your own")
    page.click("Try an example")
    blends.append(painted(page, "Your blend"))

    # With a pad cleared there's no blend, so the next one to appear is the new one.
    page.click("Clear")
    page.click("Clear")
    page.wait_for("the empty frame", "document.querySelector('.waiting') != null")
    page.put_photo("near", 3000, 4000)
    page.put_creature("far", "Lion")
    return blends + [painted(page, "Your blend")]


refused = []


def is_worker(path):
    if "worker" in path:
        refused.append(path)
    return "worker" in path


with built_site() as site:
    with open_page(site) as page:
        with_worker = every_blend(page)
    with open_page(site, is_blocked=is_worker) as page:
        without_worker = every_blend(page)

assert refused, "the worker's script was never asked for, so nothing was blocked"
assert len(set(without_worker)) == 8, "the eight blends aren't all different"
assert without_worker == with_worker, "the page's own blends differ from the worker's"
print("passed: all eight blends are the same without the worker")
