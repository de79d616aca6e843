#!/usr/bin/env python3
"""Kills the browser after some marks and after an erasure, and sees that neither is undone."""
import time

from helpers.chromium import open_tab, scratch_folder


def play_kick(tab):
    tab.wait_for("Where will it come out?")
    tab.press("ArrowRight")
    tab.press("Enter")
    tab.wait_for("Your mark was")
    tab.press("Enter")


def main():
    with scratch_folder() as profile:
        with open_tab(profile) as tab:
            # Chromium writes its first saves to disk after five seconds, and then waits a minute.
            # The warm-up and four kicks fall on both sides of that.
            for _ in range(5):
                play_kick(tab)
            tab.wait_for("Kick 5 of 18")
            time.sleep(3)

        with open_tab(profile) as tab:
            tab.wait_for("Kick 5 of 18")
            print("ok: marks outlast a crash")
            tab.click("Start over")
            tab.wait_for("Erase")
            tab.click("Erase")
            time.sleep(3)

        with open_tab(profile) as tab:
            # By this time, the page has put back whatever the crash took.
            tab.wait_for("Where will it come out?")
            tab.wait_for("Can a barn bend your eye?")
            print("ok: and so does erasing them")


main()
