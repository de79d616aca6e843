#!/usr/bin/env python3
"""Enlarges the browser's own text on a small phone, which a page test can't do, on every screen."""
import sys

from helpers.screens import ALL, screens

# What reaches past a side of the window, or past a box that cuts it off or has to be scrolled.
OFF_THE_SIDE = """[...document.querySelectorAll('html, body *:not(svg *, .sr-only)')].filter(it => {
  const box = it.getBoundingClientRect()
  const is_cut = it == document.documentElement || getComputedStyle(it).overflowX != 'visible'
  return box.left < 0 || box.right > document.documentElement.clientWidth + 0.5
    || (is_cut && it.scrollWidth > it.clientWidth)
}).map(it => it.getAttribute('class') || it.localName)"""


def faults(tab, size):
    tab.call("Page.setFontSizes", fontSizes={"standard": size})
    tab.wait_until(f"getComputedStyle(document.documentElement).fontSize == '{size}px'")
    if parts := tab.evaluate(OFF_THE_SIDE):
        yield f"{', '.join(dict.fromkeys(parts))} ran off the side"
    for field in tab.boxes(".stage .field"):
        if field["width"] < 240:
            yield "the field is under 240 px wide"
        if field["bottom"] > 568 and not tab.boxes("[role=alert]"):
            yield "the approach is out of sight"
    if any(dot["width"] < 8 for dot in tab.boxes(".tally li")):
        yield "the tally's dots are specks"


def main():
    failures = []
    for tab, screen in screens(ALL):
        tab.resize(320, 568)
        for size in range(17, 25):
            failures += [f"failed: with text of {size} px, on {screen}, {it}" for it in faults(tab, size)]

    print("\n".join(failures) or "ok: text of up to 24 px fits, and leaves room for the field")
    sys.exit(bool(failures))


main()
