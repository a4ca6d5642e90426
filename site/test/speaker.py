#!/usr/bin/env python3
"""Listens to the built page's real speaker, which the page tests replace with a fake."""
import os
import pathlib
import sys
import time

sys.dont_write_bytecode = True
import chromium
import maps

# The map has just one empty spot, so the woodpecker has to drum gaps of 360, 480 and 840 ms.
HEARD = [
    maps.rhythm(first, second)
    for first in range(140, 510, 10)
    for second in range(140, 710 - first, 10)
    if (first, second) != (180, 240)
]
ARROWS = [maps.arrow(heard=each, tapped=each, score=100) for each in HEARD]


def expect_knocks(tab, left, right):
    ears = tab.run("recorder.listen()")
    assert [ear["knocks"] for ear in ears] == [left, right], f"expected {left} and {right} in {ears}"
    assert all(ear["peak"] < 1 for ear in ears), f"the sound clips: {ears}"
    assert [ear["pitch"] for ear in ears] == [520, 780 if right else None], f"a wrong voice: {ears}"


def a_tap_sounds_at_once_on_the_right_and_a_phrase_keeps_its_gaps_on_the_left(tab):
    tab.press("j")
    tab.run("recorder.playUntil(2000)")
    tab.click("7 knocks")
    tab.click("Start listening")
    expect_knocks(tab, left=[2800, 3160, 3640, 4480, 4840, 5320, 6160], right=[0])


def a_slow_phrase_has_every_gap_twice_as_long(tab):
    tab.click("Slow")
    tab.click("Start listening")
    expect_knocks(tab, left=[800, 1520, 2480, 4160], right=[])


def pausing_silences_the_rest_of_a_phrase_but_not_the_next(tab):
    tab.click("Start listening")
    tab.run("recorder.playUntil(1400)")
    tab.press("Escape")
    tab.run("recorder.playUntil(4000)")
    tab.click("Carry on")
    expect_knocks(tab, left=[800, 1160, 4800, 5160, 5640, 6480], right=[])


def going_to_another_window_pauses_too(tab):
    tab.click("Start listening")
    tab.run("recorder.playUntil(1000)")
    tab.run("window.dispatchEvent(new Event('blur'))")
    tab.wait_for("Paused")
    expect_knocks(tab, left=[800], right=[])


def an_answer_is_timed_by_the_keyboard_and_played_beside_its_phrase(tab):
    tab.click("Start listening")
    tab.wait_for("Your turn")

    # The taps all arrive at once, as they would on a page that had been busy.
    start = time.time() - 1.2
    for seconds in [0, 0.4, 0.8, 1.2]:
        tab.press("j", at=start + seconds)

    # This cancels all that came before, none of which has been played yet.
    tab.click("Together")
    expect_knocks(tab, left=[300, 660, 1140, 1980], right=[300, 860, 1420, 1980])


def the_turn_waits_for_slow_headphones(tab):
    start = time.monotonic()
    tab.click("Start listening")
    tab.wait_for("Your turn")

    # That's the lead-in, the phrase and the recorder's latency, and then the handover.
    waited = time.monotonic() - start
    assert waited > 0.8 + 1.68 + 0.4 + 0.24, f"the turn began after only {waited} s"


with chromium.open_tab(os.environ["SITE"]) as tab:
    tab.before_each_page(pathlib.Path(__file__).with_name("recorder.js").read_text())
    for test in [
        a_tap_sounds_at_once_on_the_right_and_a_phrase_keeps_its_gaps_on_the_left,
        a_slow_phrase_has_every_gap_twice_as_long,
        pausing_silences_the_rest_of_a_phrase_but_not_the_next,
        going_to_another_window_pauses_too,
        an_answer_is_timed_by_the_keyboard_and_played_beside_its_phrase,
        the_turn_waits_for_slow_headphones,
    ]:
        maps.open_page(tab, arrows=ARROWS)
        tab.wait_for("Start listening")
        test(tab)
        print("passed:", test.__name__.replace("_", " "))
