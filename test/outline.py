#!/usr/bin/env python3
"""Rests the mouse on a picture of the ending and then picks it, to see that the two look different."""
import time

from helpers.chromium import first_visit
from helpers.saves import load_earlier_save, played

FRAME = "document.querySelectorAll('.finale .frame')[1]"


def main():
    with first_visit() as tab:
        load_earlier_save(tab, [played([0] * 18)])
        tab.wait_for("B is real")

        box = tab.evaluate(f"{FRAME}.getBoundingClientRect().toJSON()")
        place = {"x": box["x"] + 100, "y": box["y"] + 100}
        tab.call("Input.dispatchMouseEvent", type="mouseMoved", **place)
        time.sleep(2)
        assert tab.evaluate(f"{FRAME}.matches(':hover')"), "failed: the mouse isn't on it"
        outline = f"getComputedStyle({FRAME}).outlineStyle"
        assert tab.evaluate(outline) == "none", "failed: it's outlined before it's picked"

        for kind in ("mousePressed", "mouseReleased"):
            tab.call("Input.dispatchMouseEvent", type=kind, button="left", clickCount=1, **place)
        tab.wait_for("Really is right")
        assert tab.evaluate(outline) == "solid", "failed: it isn't outlined once it's picked"
        print("ok: a picture is outlined when it's picked, and not when the mouse rests on it")


main()
