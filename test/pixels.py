#!/usr/bin/env python3
"""Looks at the warm-up as it's painted, since a page test can't tell what a style sheet hides."""
import math
import sys

from helpers.chromium import first_visit
from helpers.paint import colors
from helpers.screens import aim


def paint_at(tab, points):
    """The color at each of these points of the barn's frame. The warm-up's barn is turned 12° left."""
    [field] = tab.boxes(".field")
    scale = field["width"] / 3000
    cosine, sine = math.cos(math.radians(-12)), math.sin(math.radians(-12))
    pixels = [
        [int(field["left"] + (x * cosine - y * sine + 1500) * scale),
         int(field["top"] + (x * sine + y * cosine + 1050) * scale), 1, 1]
        for x, y in points
    ]
    return [color for [color] in colors(tab, pixels)]


def paint_on_path(tab, ys):
    return paint_at(tab, [(-40 - y * math.tan(math.radians(50)), y) for y in ys])


def is_chalk(color):
    return min(color) >= 225


def is_red(color):
    return color[0] >= 2 * max(color[1:])


def is_yellow(color):
    return color[0] >= 230 and color[1] >= 180 and color[2] <= 110


def is_bare_roof(row):
    return all(is_red(color) and color == row[-1] for color in row)


def checks_while_aiming(tab):
    # These lines are between the stripes. The ball waits across the last two.
    rows = [[(x, y) for x in range(-860, 861, 10)] for y in (-275, -125, 125, 232, 268)]
    stripes = [(0, y) for y in range(-250, 251, 50)]
    return {
        "all of the approach is chalked": all(map(is_chalk, paint_on_path(tab, range(320, 961, 20)))),
        "nothing shows through the roof": all(is_bare_roof(paint_at(tab, row)) for row in rows),
        "the stripes stand out": not any(map(is_red, paint_at(tab, stripes))),
        "there's no chalk past the barn yet": not any(
            map(is_chalk, paint_on_path(tab, range(-620, -319, 20)))),
    }


def checks_once_revealed(tab):
    floor, ring, gap = paint_at(tab, [(-500, -125), (-200, -344), (100, -300)])
    return {
        "the roof lifts": not is_red(floor),
        "the hidden stretch is then drawn": 15 <= sum(
            max(color) <= 130 for color in paint_on_path(tab, range(-200, 200, 10))),
        "and so is the rest of the path": all(map(is_chalk, paint_on_path(tab, range(-620, -339, 20)))),
        "the ring and the gap can be seen": is_yellow(ring) and is_yellow(gap),
    }


def main():
    with first_visit() as tab:
        tab.resize(1400, 1000)
        tab.emulate({"prefers-reduced-motion": "reduce"})
        aim(tab)
        checks = checks_while_aiming(tab)

        # The mark is 2 m left of the wall's middle.
        for _ in range(4):
            tab.press("ArrowLeft", shift=True)
        tab.press("Enter")
        tab.wait_for("Your mark was")
        tab.wait_until("document.getAnimations().length == 0")
        checks |= checks_once_revealed(tab)

    for title, holds in checks.items():
        print(f"{'ok' if holds else 'failed'}: {title}")
    sys.exit(not all(checks.values()))


main()
