#!/usr/bin/env python3
"""Looks at the colors of a table's row under the pointer, which the page tests can't see."""
import json
import os
import sys

sys.dont_write_bytecode = True
import chromium

MARCH = {"first": 280, "second": 280, "third": 280}
ARROW = {"heard": {"first": 320, "second": 260, "third": 260}, "tapped": MARCH, "score": 81}
MAP = json.dumps({"arrows": [ARROW], "echoes": [{"arrow": ARROW, "answers": [MARCH, MARCH]}]})

# The color of each pixel along a line of a picture.
COLORS = """(async (png, left, right, y) => {
  const bytes = Uint8Array.from(atob(png), letter => letter.charCodeAt(0))
  const picture = await createImageBitmap(new Blob([bytes]))
  const pen = new OffscreenCanvas(picture.width, picture.height).getContext("2d")
  pen.drawImage(picture, 0, 0)
  return [...new Uint32Array(pen.getImageData(left, y, right - left, 1).data.buffer)]
})"""


def colors_across(tab, row, pointer):
    """Follows the top of a row, above its words, and a little past each end."""
    tab.call("Input.dispatchMouseEvent", type="mouseMoved", x=pointer[0], y=pointer[1])
    tab.run("Promise.all(document.getAnimations().map(animation => animation.finished))")
    png = tab.call("Page.captureScreenshot")["data"]
    return tab.run(f"{COLORS}('{png}', {row['left']} - 6, {row['right']} + 6, {row['top']} + 3)")


with chromium.open_tab(os.environ["SITE"]) as tab:
    tab.call("Emulation.setDeviceMetricsOverride", width=1280, height=1600, deviceScaleFactor=1, mobile=False)
    tab.before_each_page(f"localStorage.setItem('woodpecker-map', {json.dumps(MAP)})")
    tab.open_page()
    tab.click("Your map")
    tab.wait_for("Your answers")
    rows = tab.run("[...document.querySelectorAll('tbody tr')].map(row => row.getBoundingClientRect().toJSON())")
    assert len(rows) == 2, f"expected an echo and an answer in {rows}"
    for row in rows:
        plain = set(colors_across(tab, row, pointer=(0, 0)))
        lit = set(colors_across(tab, row, pointer=(640, row["top"] + 10)))
        assert len(plain) == len(lit) == 1 and lit != plain, f"the row went from {plain} to {lit}"

    print("passed: a row under the pointer is highlighted evenly from end to end")
