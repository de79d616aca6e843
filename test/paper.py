#!/usr/bin/env python3
"""Prints the results with background graphics off, before and after the ending's answer."""
import base64
import re
import sys
import zlib

from screens import results, screens

GRASS = rb"\.3725 \.6235 \.298 rg"


def grass_count(tab):
    """How many times a real printout takes up the color of grass."""
    pdf = base64.b64decode(tab.call("Page.printToPDF", printBackground=False)["data"])
    streams = re.findall(rb"/FlateDecode[^>]*>> stream\n(.*?)\nendstream", pdf, re.DOTALL)
    return sum(len(re.findall(GRASS, zlib.decompress(stream))) for stream in streams)


def faults(tab):
    if grass_count(tab) < len(tab.boxes(".field, .close-up")):
        yield "some chalk has no grass under it"


def main():
    failures = [f"failed: on {screen}, {it}" for tab, screen in screens([results]) for it in faults(tab)]
    print("\n".join(failures) or "ok: every path shows on paper")
    sys.exit(bool(failures))


main()
