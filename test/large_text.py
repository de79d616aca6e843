#!/usr/bin/env python3
"""Enlarges the browser's own text on a small phone, which a page test can't do."""
import tempfile

from chromium import open_tab, serve_site
from saves import load, played


def overflow(tab):
    return tab.evaluate("document.documentElement.scrollWidth - document.documentElement.clientWidth")


def main():
    with tempfile.TemporaryDirectory(ignore_cleanup_errors=True) as profile:
        with open_tab(serve_site(), profile) as tab:
            tab.resize(320, 568)
            load(tab, [played([0] * 7)])
            tab.wait_for("Kick 8 of 18")
            for size in (20, 24):
                tab.call("Page.setFontSizes", fontSizes={"standard": size})
                tab.wait_until(f"getComputedStyle(document.documentElement).fontSize == '{size}px'")
                width, dots = tab.boxes(".field")[0]["width"], tab.boxes(".tally li")
                assert width >= 240, f"failed: with text of {size} px, the field is {width} px wide"
                assert len(dots) == 18 and all(0 <= dot["left"] < dot["right"] <= 320 for dot in dots), (
                    f"failed: with text of {size} px, the tally runs off the side")
                assert overflow(tab) == 0, f"failed: with text of {size} px, the page scrolls sideways"
    print("ok: large text leaves the field and the tally in sight")


main()
