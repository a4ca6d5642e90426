#!/usr/bin/env python3
"""Looks at the page in a high-contrast theme, where a browser paints over its backgrounds."""
import concurrent.futures
import os
import sys
import time

sys.dont_write_bytecode = True
import chromium
import maps

ARROW_S = maps.arrow(heard=maps.rhythm(390, 220), tapped=maps.rhythm(360, 240), score=86)


def luminances(tab, *area):
    """The relative luminance of each pixel in a part of the page."""
    weights = (0.2126, 0.7152, 0.0722)
    return [sum(weight * (byte / 255) ** 2.2 for weight, byte in zip(weights, color)) for color in tab.colors(*area)]


def are_distinct(one, other):
    """Whether they have the contrast that WCAG asks of a graphic, which is 3 to 1."""
    return max(one, other) + 0.05 >= 3 * (min(one, other) + 0.05)


def boxes(tab, selector):
    return tab.run(f"[...document.querySelectorAll('{selector}')].map(each => each.getBoundingClientRect().toJSON())")


def filled(tab, selector):
    """For each match, whether its middle stands out from a spot just above it."""
    middles = [(box["x"] + box["width"] / 2, box["y"] + box["height"] / 2, box["y"] - 3) for box in boxes(tab, selector)]
    return [are_distinct(*luminances(tab, x, y, 1, 1), *luminances(tab, x, above, 1, 1)) for x, y, above in middles]


def tap(tab, count):
    tab.wait_for("Your turn")
    start = time.time() - 0.56 * count
    for i in range(count):
        tab.press("j", at=start + 0.56 * i)


def freeze(tab):
    """Swaps the page for a copy that stays as it is, however long the pictures take."""
    tab.run("""{
      const app = document.querySelector('.app'), still = app.cloneNode(true)
      app.replaceWith(still)
      window.thaw = () => still.replaceWith(app)
    }""")


def the_beads_and_the_sessions_marks_fill(tab):
    maps.open_page(tab, arrows=[])
    tab.click("Start listening")
    tap(tab, 2)
    freeze(tab)
    assert (beads := filled(tab, ".beads span")) == [True, True, False, False], beads
    tab.run("thaw()")
    tab.click("Try it again")
    tap(tab, 4)
    tab.wait_for("1 of 10 mapped")
    assert (marks := filled(tab, ".notches span")) == [True] + [False] * 9, marks


def the_map_has_its_bars_and_its_legend(tab):
    maps.open_page(tab, arrows=[ARROW_S] * 6)
    tab.click("Your map")
    tab.wait_for("The march and the aksak pull you in")
    assert (bars := filled(tab, ".bar")) == [True, True] + [False] * 5, bars
    assert len(symbols := boxes(tab, ".legend span")) == 4
    for box in symbols:
        inside = luminances(tab, box["x"] + 5, box["y"] + 5, box["width"] - 10, box["height"] - 10)
        assert are_distinct(min(inside), max(inside)), f"the symbol at {box} is blank"


# Finds one of each kind of sign, with a switch that takes it away or puts it back. A sign
# is a shape with no words, a drawing that lies on the card's own color, or a state.
SIGNS = """{
  const signs = new Map()
  for (const each of document.querySelectorAll('.sheet *, .masthead *')) {
    const name = [each.parentElement, each].map(it => [it.tagName, ...it.classList].join('.')).join(' ')
    const { width, height } = each.getBoundingClientRect()
    const is_shape = each instanceof HTMLElement && each.textContent == '' && !each.querySelector('svg')
    if ((is_shape || each.matches('.corner, .strip')) && width * height > 0) {
      signs.set(name, [each, () => each.style.opacity = each.style.opacity ? '' : '0'])
    }
    for (const state of ['done', 'extra', 'yours', 'sounding']) {
      if (each.classList.contains(state)) signs.set(`${state} of ${name}`, [each, () => each.classList.toggle(state)])
    }
    for (const state of ['ariaSelected', 'ariaPressed']) {
      if (each[state] == 'true') signs.set(`${state} of ${name}`, [each, () => each[state] = each[state] != 'true'])
    }
  }
  for (const [each] of signs.values()) each.style.transition = 'none'
  window.signs = signs;
  [...signs.keys()]
}"""


def unseen_signs(tab):
    freeze(tab)
    unseen = []
    for name in tab.run(SIGNS):
        box = tab.run(f"signs.get('{name}')[0].getBoundingClientRect().toJSON()")
        area = (box["x"] - 4, box["y"] - 4, box["width"] + 8, min(box["height"], 40) + 8)
        pictures = []
        for _ in range(2):
            pictures.append(luminances(tab, *area))
            tab.run(f"signs.get('{name}')[1]()")
        if sum(map(are_distinct, *pictures)) < 20:
            unseen.append(name)
    tab.run("thaw()")
    return unseen


def every_shape_and_state_can_be_seen(tab):
    maps.open_page(tab, arrows=[ARROW_S] * 6, echoes=[maps.echo_to_the_march(ARROW_S)])
    tab.click("Start listening")
    tap(tab, 4)
    tab.wait_until("!!document.querySelector('.sounding')")
    unseen = unseen_signs(tab)
    tab.click("Next phrase")
    tap(tab, 5)
    unseen += unseen_signs(tab)
    tab.click("Your map")
    for label in ["Hear answer 1", "Hear echo 1"]:
        tab.run(f"document.querySelector('[aria-label=\"{label}\"]').click()")
        tab.wait_until("!!document.querySelector('.sample .sounding')")
        unseen += unseen_signs(tab)
    assert not unseen, f"these make no plain difference: {sorted(set(unseen))}"


def check(scheme):
    with chromium.open_tab(os.environ["SITE"]) as tab:
        tab.call("Emulation.setDeviceMetricsOverride", width=1280, height=2000, deviceScaleFactor=1, mobile=False)
        features = [{"name": "forced-colors", "value": "active"}, {"name": "prefers-color-scheme", "value": scheme}]
        tab.call("Emulation.setEmulatedMedia", features=features)
        for test in [
            the_beads_and_the_sessions_marks_fill,
            the_map_has_its_bars_and_its_legend,
            every_shape_and_state_can_be_seen,
        ]:
            test(tab)
            print(f"passed: {test.__name__.replace('_', ' ')}, in a {scheme} theme")


with concurrent.futures.ThreadPoolExecutor() as pool:
    list(pool.map(check, ["light", "dark"]))
