#!/usr/bin/env python3
"""Looks at the colors of a table's row under the pointer, which the page tests can't see."""
import os
import sys

sys.dont_write_bytecode = True
import chromium
import maps

ARROW = maps.arrow(heard=maps.rhythm(320, 260), tapped=maps.MARCH, score=81)


def colors_across(tab, row, pointer):
    """Follows the top of a row, above its words, and a little past each end."""
    tab.call("Input.dispatchMouseEvent", type="mouseMoved", x=pointer[0], y=pointer[1])
    tab.run("Promise.all(document.getAnimations().map(animation => animation.finished))")
    return tab.colors(row["left"] - 6, row["top"] + 3, row["width"] + 12, 1)


with chromium.open_tab(os.environ["SITE"]) as tab:
    tab.call("Emulation.setDeviceMetricsOverride", width=1280, height=1600, deviceScaleFactor=1, mobile=False)
    maps.open_page(tab, arrows=[ARROW], echoes=[maps.echo_to_the_march(ARROW)])
    tab.click("Your map")
    tab.wait_for("Your answers")
    rows = tab.run("[...document.querySelectorAll('tbody tr')].map(row => row.getBoundingClientRect().toJSON())")
    assert len(rows) == 2, f"expected an echo and an answer in {rows}"
    for row in rows:
        plain = set(colors_across(tab, row, pointer=(0, 0)))
        lit = set(colors_across(tab, row, pointer=(640, row["top"] + 10)))
        assert len(plain) == len(lit) == 1 and lit != plain, f"the row went from {plain} to {lit}"

    print("passed: a row under the pointer is highlighted evenly from end to end")
