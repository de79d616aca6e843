#!/usr/bin/env python3
"""Looks at the page in a light and a dark high-contrast theme, which take away its own colors."""
import sys

from helpers.paint import contrast, lights, show_whole_page
from helpers.screens import KICKS, results, screens

# Where each piece of text is, unless it's only for a screen reader or on a disabled button.
WORDS = """(() => {
  const walker = document.createTreeWalker(document.body, NodeFilter.SHOW_TEXT), words = []
  while (walker.nextNode()) {
    const node = walker.currentNode, range = new Range()
    range.selectNode(node)
    const box = range.getBoundingClientRect()
    if (/\\w/.test(node.data) && box.width && !node.parentElement.closest('.sr-only, :disabled')) {
      words.push({...box.toJSON(), text: node.data})
    }
  }
  return words
})()"""


def inside(box):
    return [int(box["left"]), int(box["top"]), int(box["width"]) + 1, int(box["height"]) + 1]


def middle(box):
    return [int(box["left"] + box["width"] / 2), int(box["top"] + box["height"] / 2), 1, 1]


def left_end(box):
    """This is inside a button's border, and outside what's in it."""
    return [round(box["left"]) + 3, int(box["top"] + box["height"] / 2), 1, 1]


def tally_faults(tab, screen):
    dots = tab.boxes(".tally li")
    if not dots:
        return
    if any(contrast(dot) < 3 for dot in lights(tab, [inside(dot) for dot in dots])):
        yield "some of the tally's dots can't be seen"
    middles = lights(tab, [middle(dot) for dot in dots])
    done = len(tab.boxes(".tally li:not([aria-hidden])"))
    if any(contrast(one + other) < 3 for one in middles[:done] for other in middles[done:]):
        yield "a finished dot looks like one to come"
    if "blind" in screen and any(one != middles[0] for one in middles[:done]):
        yield "the finished dots differ"


def word_faults(tab):
    words = tab.evaluate(WORDS)
    for word, found in zip(words, lights(tab, [inside(word) for word in words])):
        if contrast(found) < 4.5:
            yield f"{word['text']!r} can't be read"


def choice_faults(tab):
    """The chosen one of a group is filled with a color that stands out from the others'."""
    for state in ("aria-selected", "aria-pressed", "aria-current"):
        chosen, others = (
            lights(tab, [left_end(box) for box in tab.boxes(f"button[{state}={value}]")])
            for value in ("true", "false")
        )
        if any(contrast(one + other) < 3 for one in chosen for other in others):
            yield f"a button with {state} looks like the others"


def main():
    failures = []
    for tab, screen in screens(KICKS + [results]):
        for theme, width in (("light", 320), ("dark", 1280)):
            tab.emulate({"forced-colors": "active", "prefers-color-scheme": theme})
            show_whole_page(tab, width)
            tab.wait_until("document.getAnimations().length == 0")
            faults = [*tally_faults(tab, screen), *word_faults(tab), *choice_faults(tab)]
            failures += [f"failed: in a {theme} theme, on {screen}, {it}" for it in faults]

    print("\n".join(failures) or "ok: a high-contrast theme hides nothing")
    sys.exit(bool(failures))


main()
