#!/usr/bin/env python3
"""Makes a first trial tap in a browser that allows no sound before a gesture."""
import contextlib
import json
import os
import sys
import time

sys.dont_write_bytecode = True
import chromium

# Notes each knock that the real audio clock has played through, by the side that it's on.
EAR = """
window.heard = []
const connect = AudioNode.prototype.connect
AudioBufferSourceNode.prototype.connect = function (channel) {
  this.onended = () => heard.push(channel.pan.value > 0 ? "you" : "woodpecker")
  return connect.call(this, channel)
}
"""
PHRASE = ["woodpecker"] * 4


@contextlib.contextmanager
def fresh_page():
    """A browser remembers a gesture over a reload, so each test has its own."""
    with chromium.open_tab(os.environ["SITE"]) as tab:
        tab.call("Emulation.setDeviceMetricsOverride", width=390, height=800, deviceScaleFactor=1, mobile=True)
        tab.call("Emulation.setTouchEmulationEnabled", enabled=True)
        tab.before_each_page(EAR)
        tab.open_page()
        tab.wait_for("Start listening")
        yield tab


def middle_of(tab, selector):
    box = tab.run(f"document.querySelector({json.dumps(selector)}).getBoundingClientRect().toJSON()")
    return {"x": box["x"] + box["width"] / 2, "y": box["y"] + box["height"] / 2}


def touch(tab, selector=".steps"):
    tab.call("Input.dispatchTouchEvent", type="touchStart", touchPoints=[middle_of(tab, selector)])
    time.sleep(0.05)
    tab.call("Input.dispatchTouchEvent", type="touchEnd", touchPoints=[])


def expect_heard(tab, knocks):
    """A knock lasts 200 ms, so one too many would have been noted by the end."""
    tab.wait_until(f"heard.length >= {len(knocks)}")
    time.sleep(0.5)
    assert (heard := tab.run("heard")) == knocks, f"expected {knocks}, but heard {heard}"


with fresh_page() as tab:
    touch(tab)
    expect_heard(tab, ["you"])
    time.sleep(4)
    touch(tab, "button.primary")
    expect_heard(tab, ["you"] + PHRASE)
    print("passed: the first touch knocks once, and the first phrase has only its own knocks")
