#!/usr/bin/env python3
"""Plays the warm-up with a pen, which the page hears from even while it's off the screen."""
from helpers.chromium import first_visit


def pen(tab, kind, x, y, **details):
    tab.call("Input.dispatchMouseEvent", type=kind, x=x, y=y, pointerType="pen", **details)


def tap(tab, x, y):
    pen(tab, "mousePressed", x, y, button="left", buttons=1, clickCount=1, force=0.5)
    pen(tab, "mouseReleased", x, y, button="left", clickCount=1)


def main():
    with first_visit() as tab:
        tab.wait_for("Where will it come out?")

        # The ball comes out at (248, -359) on the field.
        field, button = tab.boxes(".field, .prompt button")
        scale = field["width"] / 3000
        x, y = field["x"] + (1500 + 248) * scale, field["y"] + (1050 - 359) * scale
        tap(tab, x, y)

        to_x, to_y = button["x"] + 50, button["y"] + 20
        for step in range(1, 21):
            pen(tab, "mouseMoved", x + (to_x - x) * step / 20, y + (to_y - y) * step / 20)
        ring = tab.evaluate("document.querySelector('#wall').ariaValueNow")
        assert abs(int(ring) - 318) <= 5, f"failed: the ring has moved to {ring}"

        tap(tab, to_x, to_y)
        tab.wait_for("Spot on!")
        print("ok: the ring stays where the pen put it, on the way to the button")


main()
