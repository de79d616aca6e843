#!/usr/bin/env python3
"""Really fills the storage, since only then does erasing make some room, as it does for a player."""
from helpers.chromium import first_visit
from helpers.saves import fill_storage, load_earlier_save, played
from helpers.screens import mark


def main():
    with first_visit() as tab:
        load_earlier_save(tab, [played([0] * 4)])
        tab.wait_for("Kick 5 of 18")
        fill_storage(tab)
        mark(tab)
        tab.wait_for("1 mark isn't saved")
        tab.click("Start over")
        tab.wait_for("Erase")
        tab.click("Erase")
        tab.wait_for("Can a barn bend your eye?")

        tab.evaluate("delete localStorage.filler")
        for number in range(1, 5):
            mark(tab)
            tab.press("Enter")
            tab.wait_for(f"Kick {number} of 18")

        tab.evaluate("document.body.innerText = ''")
        tab.call("Page.reload")
        tab.wait_for("Kick 4 of 18")
        print("ok: a tab saves again after a refused mark and an erasure")


main()
