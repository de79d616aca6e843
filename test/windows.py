#!/usr/bin/env python3
"""Looks for the whole field and its button in windows from 320 by 568 up, on each screen of a kick."""
import itertools
import random
import sys

from helpers.screens import KICKS, screens

# These are on both sides of each size at which the layout changes. A square is the upright window
# that has the least room.
WIDTHS = [320, 375, 448, 449, 568, 608, 609, 700, 832, 833, 1280]
HEIGHTS = [568, 610, 700, 832, 1024]
EDGES = [*itertools.product(WIDTHS, HEIGHTS), *((side, side) for side in WIDTHS if side >= 568)]


def faults(tab, width, height):
    tab.resize(width, height)
    field, button = tab.boxes(".field, .prompt .primary")
    for name, box in [("field", field), ("button", button)]:
        if min(box["left"], box["top"]) < 0 or box["right"] > width or box["bottom"] > height:
            yield f"the {name} is out of sight"
    if field["width"] < max(200, 0.45 * min(width, height)):
        yield "the field is tiny"


def main():
    draw, failures, count = random.Random(1), [], 0
    for tab, screen in screens(KICKS):
        for pointer in ("mouse", "finger"):
            tab.call("Emulation.setTouchEmulationEnabled", enabled=pointer == "finger")
            drawn = [(draw.randint(320, 1000), draw.randint(568, 1200)) for _ in range(20)]
            for width, height in EDGES + drawn:
                count += 1
                failures += [f"failed: {fault} in {width} by {height}, on {screen}, with a {pointer}"
                             for fault in faults(tab, width, height)]

    print("\n".join(failures) or f"ok: the field and its button were in sight all {count} times")
    sys.exit(bool(failures))


main()
