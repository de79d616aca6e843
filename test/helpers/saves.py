"""Brings a tab to some point in a game."""
import json


def opener(row, column):
    setup = {
        "slant": ["square", "gentle", "steep"][row],
        "width": ["narrow", "middling", "wide"][column],
        "roof": ["plain", "lengthwise", "crosswise"][(row + column) % 3],
        "curl": ["left", "straight", "right"][(row + 2 * column) % 3],
    }
    return {"kick": {"setup": setup, "heading": 38, "radius": 2600, "offset": -40, "run_up": 1080}}


def played(marks, kind="ordinary"):
    """A round with these marks, whose kicks are those of `set_round` in site/src/players.tests."""
    return {"openers": [opener(*divmod(cell, 3)) for cell in range(9)], "marks": marks, "kind": kind}


def store_earlier_save(tab, rounds):
    """Saves as an earlier version of the page did, which is plain JSON under a key that we know.

    The page goes by this only until it has saved something itself.
    """
    tab.evaluate(f"localStorage['barn-notebook'] = {json.dumps({'rounds': rounds})!r}")


def load_earlier_save(tab, rounds):
    tab.wait_for("Can a barn bend your eye?")
    store_earlier_save(tab, rounds)
    tab.call("Page.reload")


def fill_storage(tab):
    """Gives another key of the site's the longest text that it takes."""
    tab.evaluate("""for (let size = 0, step = 2 ** 23; step >= 1; step /= 2) {
      try { localStorage.filler = 'x'.repeat(size + step); size += step } catch {}
    }""")
