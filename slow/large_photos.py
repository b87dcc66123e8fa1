#!/usr/bin/env python3
"""Two of a phone's largest photos are saved, and drawing over them and mirroring them stay smooth.

A page test's clock isn't real, and its storage has no limit, so it can't show either.
"""
import sys
import time

sys.dont_write_bytecode = True
from browser import built_site, open_page

BLEND = "document.querySelector('.wall canvas[aria-label=\"Your blend\"]')?.toDataURL()"
LONGEST_FRAME_MS = 150


def settled_blend(page):
    page.wait_for("her blend", BLEND)
    time.sleep(3)
    return page.evaluate(BLEND)


def mirror_both(page, times):
    for side in ["near", "far"] * times:
        page.evaluate(f"""document.querySelector("[aria-label='Mirror the {side} picture']").click()""")
        time.sleep(0.2)


with built_site() as site, open_page(site) as page:
    page.click("Draw your own")
    page.put_photo("near", 12240, 16320)
    page.put_photo("far", 8064, 6048)
    undrawn = settled_blend(page)
    page.evaluate("""{
        window.gaps = [];
        let last = performance.now();
        requestAnimationFrame(function note() {
            gaps.push(performance.now() - last);
            last = performance.now();
            requestAnimationFrame(note);
        });
    }""")

    # The pauses grow, so that blends are begun and finished during some of the strokes.
    for row in range(12):
        page.drag("near", [(0.2 + step / 50, 0.5 + row / 30) for step in range(30)])
        time.sleep(row / 20)

    drawn = settled_blend(page)
    assert drawn != undrawn, "her strokes aren't in the blend"

    mirror_both(page, 1)
    assert settled_blend(page) != drawn, "the blend isn't mirrored"
    mirror_both(page, 19)
    assert settled_blend(page) == drawn, "the blend is different after twenty presses"

    longest = page.evaluate("Math.max(...gaps)")
    assert longest < LONGEST_FRAME_MS, f"a frame took {longest:.0f} ms"

    page.reload()
    page.click("Draw your own")
    assert settled_blend(page) == drawn, "the blend is different after a reload"

print(f"passed: two large photos are kept, and the longest frame took {longest:.0f} ms")
