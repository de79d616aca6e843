#!/usr/bin/env python3
"""Looks at the page in a light and a dark high-contrast theme, which take away its own colors."""
import sys

from paint import contrast, lights, show_whole_page
from screens import blind_kick, ordinary_kick, results, screens


def inside(box):
    return [int(box["left"]), int(box["top"]), int(box["width"]) + 1, int(box["height"]) + 1]


def middle(box):
    return [int(box["left"] + box["width"] / 2), int(box["top"] + box["height"] / 2), 1, 1]


def tally_faults(tab, screen):
    dots = tab.boxes(".tally li")
    if not dots:
        return
    if any(contrast(dot) < 3 for dot in lights(tab, [inside(dot) for dot in dots])):
        yield "some of the tally's dots can't be seen"
    middles = lights(tab, [middle(dot) for dot in dots])
    done = len(tab.boxes(".tally li:not([aria-hidden])"))
    if any(contrast(one + other) < 3 for one in middles[:done] for other in middles[done:]):
        yield "a finished dot looks like one to come"
    if "blind" in screen and any(one != middles[0] for one in middles[:done]):
        yield "the finished dots differ"


def word_faults(tab):
    if any(contrast(pull) < 4.5 for pull in lights(tab, [inside(it) for it in tab.boxes(".thumbnail .pull")])):
        yield "a thumbnail's pull can't be read"


def main():
    failures = []
    for tab, screen in screens([ordinary_kick, blind_kick, results]):
        for theme, width in (("light", 320), ("dark", 1280)):
            features = {"forced-colors": "active", "prefers-color-scheme": theme}
            tab.call("Emulation.setEmulatedMedia",
                     features=[{"name": name, "value": value} for name, value in features.items()])
            show_whole_page(tab, width)
            tab.wait_until("document.getAnimations().length == 0")
            faults = [*tally_faults(tab, screen), *word_faults(tab)]
            failures += [f"failed: in a {theme} theme, on {screen}, {it}" for it in faults]

    print("\n".join(failures) or "ok: a high-contrast theme hides nothing")
    sys.exit(bool(failures))


main()
