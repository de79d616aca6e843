#!/usr/bin/env python3
"""Downloads about as many marks as a browser can keep, by keys, and reads the file from the disk."""
import csv
import time
from pathlib import Path

from helpers.chromium import first_visit, scratch_folder
from helpers.saves import load_earlier_save, played

ROUND_COUNT = 3000


def ring(tab):
    return tab.evaluate("document.querySelector('#wall').ariaValueNow")


def download(tab, folder):
    tab.call("Browser.setDownloadBehavior", behavior="allow", downloadPath=folder)
    tab.evaluate("document.querySelector('.tools button').focus()")
    started = time.monotonic()
    tab.call("Input.dispatchKeyEvent", type="keyDown", key="Enter", text="\r")
    tab.call("Input.dispatchKeyEvent", type="keyUp", key="Enter")

    file = Path(folder) / "barn-marks.csv"
    while not (file.exists() and file.stat().st_size):
        assert time.monotonic() < started + 30, "failed: no file was saved"
        time.sleep(0.05)
    return file.read_bytes(), time.monotonic() - started


def main():
    marks = [[(37 * i + 53 * turn) % 1801 - 900 for turn in range(18)] for i in range(ROUND_COUNT)]
    del marks[-1][10:]
    with scratch_folder() as folder, first_visit() as tab:
        load_earlier_save(tab, [played(some) for some in marks])
        tab.wait_for("Where will it come out?")
        tab.press("ArrowRight")
        saved, seconds = download(tab, folder)

        assert ring(tab) == "5" and "Kick 11 of 18" in tab.text(), "failed: the kick has changed"
        tab.press("ArrowRight")
        assert ring(tab) == "10", f"failed: the next arrow left the ring at {ring(tab)}"

    assert saved.startswith(b"round,") and saved.endswith(b"\n") and b"\r" not in saved, "failed: bytes"
    rows = csv.DictReader(saved.decode("ascii").splitlines())
    found = [(int(row["round"]), int(row["kick"]), int(row["mark_cm"])) for row in rows]
    made = [(i + 1, turn + 1, mark) for i, some in enumerate(marks) for turn, mark in enumerate(some)]
    assert found == made, "failed: the rows aren't the marks, in the order played"
    print(f"ok: {len(found)} marks were downloaded in {seconds:.1f} s")


main()
