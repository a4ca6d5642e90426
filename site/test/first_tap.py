#!/usr/bin/env python3
"""Makes a first trial tap in a browser that allows no sound before a gesture."""
import concurrent.futures
import contextlib
import json
import os
import sys
import time

sys.dont_write_bytecode = True
import chromium

# Notes each knock that the real audio clock has played through, by the side that it's on.
EAR = """
window.heard = []
const connect = AudioNode.prototype.connect
AudioBufferSourceNode.prototype.connect = function (channel) {
  this.onended = () => heard.push(channel.pan.value > 0 ? "you" : "woodpecker")
  return connect.call(this, channel)
}
"""
PHRASE = ["woodpecker"] * 4


@contextlib.contextmanager
def fresh_page():
    """A browser remembers a gesture over a reload, so each test has its own."""
    with chromium.open_tab(os.environ["SITE"]) as tab:
        tab.call("Emulation.setDeviceMetricsOverride", width=390, height=800, deviceScaleFactor=1, mobile=True)
        tab.call("Emulation.setTouchEmulationEnabled", enabled=True)
        tab.before_each_page(EAR)
        tab.open_page()
        tab.wait_for("Start listening")
        yield tab


def middle_of(tab, selector):
    box = tab.run(f"document.querySelector({json.dumps(selector)}).getBoundingClientRect().toJSON()")
    return {"x": box["x"] + box["width"] / 2, "y": box["y"] + box["height"] / 2}


def touch(tab, selector=".steps", seconds=0, end="touchEnd"):
    tab.call("Input.dispatchTouchEvent", type="touchStart", touchPoints=[middle_of(tab, selector)])
    time.sleep(seconds)
    tab.call("Input.dispatchTouchEvent", type=end, touchPoints=[])


def click(tab):
    for kind in ["mousePressed", "mouseReleased"]:
        tab.call("Input.dispatchMouseEvent", type=kind, button="left", **middle_of(tab, ".steps"))


def caps_lock(tab):
    for kind in ["rawKeyDown", "keyUp"]:
        tab.call("Input.dispatchKeyEvent", type=kind, key="CapsLock", windowsVirtualKeyCode=20)


def expect_heard(tab, knocks):
    """A knock lasts 200 ms, so one too many would have been noted by the end."""
    tab.wait_until(f"heard.length >= {len(knocks)}")
    time.sleep(0.5)
    assert (heard := tab.run("heard")) == knocks, f"expected {knocks}, but heard {heard}"


# Each way to tap, and what's heard of it as the page's first. The last two don't allow sound.
FIRST_TAPS = {
    "a touch": (touch, ["you"]),
    "a long touch": (lambda tab: touch(tab, seconds=1), ["you"]),
    "a click": (click, ["you"]),
    "a key": (lambda tab: tab.press("j"), ["you"]),
    "a touch that the browser takes over": (lambda tab: touch(tab, end="touchCancel"), []),
    "a key that isn't a gesture": (caps_lock, []),
}

# Each thing to do next, and all that it may add.
SEQUELS = {
    "another touch": (touch, ["you"]),
    "a choice": (lambda tab: touch(tab, ".choices button"), []),
    "starting": (lambda tab: touch(tab, "button.primary"), PHRASE),
}


def check(first, sequel):
    (tap, knocks), (go_on, added) = FIRST_TAPS[first], SEQUELS[sequel]
    with fresh_page() as tab:
        tap(tab)
        expect_heard(tab, knocks)
        go_on(tab)
        expect_heard(tab, knocks + added)
    return f"{first}, and then {sequel}"


# They spend most of their time listening, so three can run at once.
with concurrent.futures.ThreadPoolExecutor(3) as pool:
    for run in [pool.submit(check, first, sequel) for first in FIRST_TAPS for sequel in SEQUELS]:
        print("passed:", run.result())
