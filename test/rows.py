#!/usr/bin/env python3
"""Sees that the list of rounds shows which row is picked, is under the mouse, or has the focus."""
from helpers.chromium import first_visit
from helpers.saves import load_earlier_save, played


def tint(tab, number):
    cell = f"document.querySelector('tr:has(#round-{number}) td:last-child')"
    return tab.evaluate(f"getComputedStyle({cell}).backgroundColor")


def main():
    with first_visit() as tab:
        load_earlier_save(tab, [played([0] * 18)] * 3)
        tab.wait_for("Round by round")

        tab.evaluate("document.querySelector('.rounds').focus()")
        tab.press("Tab")
        ring = "getComputedStyle(document.querySelector('#round-1'), '::after')"
        assert tab.evaluate(f"{ring}.outlineStyle") == "solid", "failed: the focus doesn't show"

        tab.evaluate("document.querySelector('#round-2').scrollIntoView({ block: 'center' })")
        box = tab.evaluate("document.querySelector('#round-2').getBoundingClientRect().toJSON()")
        tab.call("Input.dispatchMouseEvent", type="mouseMoved", x=640, y=box["y"] + 10)
        tints = [tint(tab, number) for number in (1, 2, 3)]
        assert len(set(tints)) == 3, f"failed: the rows' tints are {tints}"
        print("ok: the picked row, the one under the mouse and the one with the focus all show")


main()
