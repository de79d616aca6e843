#!/usr/bin/env python3
"""Prints the results with background graphics off, before and after the ending's answer."""
import base64
import re
import sys
import zlib

from helpers.paint import contrast, lights, show_whole_page
from helpers.screens import results, screens

GRASS = rb"\.3725 \.6235 \.298 rg"
TRAILS = "document.querySelectorAll('.trail')"

# These are the pixels along each path that are inside its picture.
PIXELS = f"""[...{TRAILS}].map(path => {{
  const frame = path.ownerSVGElement.getBoundingClientRect()
  return Array.from({{length: 60}}, (_, i) => path.getPointAtLength(path.getTotalLength() * i / 60))
    .map(point => point.matrixTransform(path.getScreenCTM()))
    .filter(({{x, y}}) => frame.left < x && x < frame.right && frame.top < y && y < frame.bottom)
    .map(({{x, y}}) => [Math.floor(x), Math.floor(y), 1, 1])
}})"""

# A screenshot always has the backgrounds, so this takes away those that a printer would.
SAVE_INK = """for (const it of document.querySelectorAll('*')) {
  if (getComputedStyle(it).printColorAdjust != 'exact') it.style.background = 'none'
}"""


def grass_count(tab):
    """How many times a real printout takes up the color of grass."""
    pdf = base64.b64decode(tab.call("Page.printToPDF", printBackground=False)["data"])
    streams = re.findall(rb"/FlateDecode[^>]*>> stream\n(.*?)\nendstream", pdf, re.DOTALL)
    return sum(len(re.findall(GRASS, zlib.decompress(stream))) for stream in streams)


def shown_lengths(tab):
    """How many of each path's pixels would look different without it."""
    show_whole_page(tab, 1000)
    paths = tab.evaluate(PIXELS)
    pixels = [pixel for path in paths for pixel in path]
    drawn = lights(tab, pixels)
    tab.evaluate(f"{TRAILS}.forEach(it => it.style.visibility = 'hidden')")
    shows = (contrast(one + other) >= 2 for one, other in zip(drawn, lights(tab, pixels)))
    tab.evaluate(f"{TRAILS}.forEach(it => it.style.visibility = '')")
    return [sum(next(shows) for _ in path) for path in paths]


def faults(tab):
    tab.wait_until("document.getAnimations().length == 0")
    if grass_count(tab) < len(tab.boxes(".field, .close-up")):
        yield "some chalk has no grass under it"

    on_screen = shown_lengths(tab)
    tab.call("Emulation.setEmulatedMedia", media="print")
    tab.evaluate(SAVE_INK)
    on_paper = shown_lengths(tab)
    tab.call("Emulation.setEmulatedMedia", media="")
    tab.evaluate("document.querySelectorAll('*').forEach(it => it.style.background = '')")

    # The ending and the gallery have 13 pictures, each with a path on both sides of its barn.
    if sum(length > 0 for length in on_screen) < 26:
        yield "some paths don't show on the screen"
    if count := sum(paper < 0.7 * screen for screen, paper in zip(on_screen, on_paper)):
        yield f"{count} paths that show on the screen don't on paper"


def main():
    failures = [f"failed: on {screen}, {it}" for tab, screen in screens([results]) for it in faults(tab)]
    print("\n".join(failures) or "ok: every path shows on paper")
    sys.exit(bool(failures))


main()
