#!/usr/bin/env python3
"""Rests the mouse on a picture of the ending and then picks it, to see that the two look different."""
import json
import tempfile
import time

from chromium import open_tab, serve_site

FRAME = "document.querySelectorAll('.finale .frame')[1]"


def opener(row, column):
    setup = {
        "slant": ["square", "gentle", "steep"][row],
        "width": ["narrow", "middling", "wide"][column],
        "roof": ["plain", "lengthwise", "crosswise"][(row + column) % 3],
        "curl": ["left", "straight", "right"][(row + 2 * column) % 3],
    }
    return {"kick": {"setup": setup, "heading": 38, "radius": 2600, "offset": -40, "run_up": 1080}}


def main():
    played = {"openers": [opener(*divmod(cell, 3)) for cell in range(9)], "marks": [0] * 18}
    with tempfile.TemporaryDirectory(ignore_cleanup_errors=True) as profile:
        with open_tab(serve_site(), profile) as tab:
            tab.wait_for("Can a barn bend your eye?")
            tab.evaluate(f"localStorage['barn-notebook'] = {json.dumps({'rounds': [played]})!r}")
            tab.call("Page.reload")
            tab.wait_for("B is real")

            box = tab.evaluate(f"{FRAME}.getBoundingClientRect().toJSON()")
            place = {"x": box["x"] + 100, "y": box["y"] + 100}
            tab.call("Input.dispatchMouseEvent", type="mouseMoved", **place)
            time.sleep(2)
            assert tab.evaluate(f"{FRAME}.matches(':hover')"), "failed: the mouse isn't on it"
            outline = f"getComputedStyle({FRAME}).outlineStyle"
            assert tab.evaluate(outline) == "none", "failed: it's outlined before it's picked"

            for kind in ("mousePressed", "mouseReleased"):
                tab.call("Input.dispatchMouseEvent", type=kind, button="left", clickCount=1, **place)
            tab.wait_for("Really is right")
            assert tab.evaluate(outline) == "solid", "failed: it isn't outlined once it's picked"
            print("ok: a picture is outlined when it's picked, and not when the mouse rests on it")


main()
