"""Builds a saved map, and opens the page on it."""
import json


def rhythm(first, second):
    """The rhythm whose first two gaps have these parts of 840."""
    return {"first": first, "second": second, "third": 840 - first - second}


def arrow(heard, tapped, score):
    return {"heard": heard, "tapped": tapped, "score": score}


def echo_to_the_march(start):
    return {"arrow": start, "answers": [MARCH, MARCH]}


MARCH = rhythm(280, 280)


def open_page(tab, **saved):
    """`saved` has the map's `arrows`, and its `echoes` if there are any."""
    script = tab.before_each_page(f"localStorage.setItem('woodpecker-map', {json.dumps(json.dumps(saved))})")
    tab.open_page()
    tab.call("Page.removeScriptToEvaluateOnNewDocument", identifier=script)
