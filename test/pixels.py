#!/usr/bin/env python3
"""Looks at the warm-up as it's painted, since a page test can't tell what a style sheet hides."""
import math
import re
import struct
import subprocess
import sys
import zlib
from pathlib import Path

PROJECT = Path(__file__).resolve().parent.parent

# The mark is 2 m left of the wall's middle. Each line starts afresh, unless it's indented.
STEPS = """\
tab = open_tab("/"); tab.resize(1400, 1000); tab.set_reduced_motion(true); wait(3s); \
tab.screenshot("aiming"); for _ in 0..4 { tab.press("shift+left") }; tab.press("enter"); wait(3s); \
tab.screenshot("revealed"); tab.bounding_box(css(".field"))
"""


def read_png(path):
    """Returns the rows of a screenshot, and how many bytes a pixel takes."""
    data, at, packed = path.read_bytes(), 8, b""
    width, height, _, color_type = struct.unpack(">IIBB", data[16:26])
    while at < len(data):
        size, kind = struct.unpack(">I4s", data[at:at + 8])
        if kind == b"IDAT":
            packed += data[at + 8:at + 8 + size]
        at += size + 12

    step = {2: 3, 6: 4}[color_type]
    raw, stride = zlib.decompress(packed), width * step + 1
    rows = [bytes(width * step)]
    for y in range(height):
        rows.append(unfiltered(raw[y * stride], raw[y * stride + 1:(y + 1) * stride], rows[-1], step))
    return rows[1:], step


def unfiltered(kind, line, above, step):
    row = bytearray(line)
    for i, up in enumerate(above):
        left, corner = (row[i - step], above[i - step]) if i >= step else (0, 0)
        if kind == 4:
            guess = min((left, up, corner), key=lambda byte: abs(left + up - corner - byte))
        else:
            guess = (0, left, up, (left + up) // 2)[kind]
        row[i] = (row[i] + guess) % 256
    return row


def picture(name, box):
    """Returns the color at each point of the barn's frame. The warm-up's barn is turned 12° left."""
    rows, step = read_png(PROJECT / "tmp/screenshots" / f"{name}.png")
    left, top, width = box
    cosine, sine = math.cos(math.radians(-12)), math.sin(math.radians(-12))

    def color(x, y):
        column = int(left + (x * cosine - y * sine + 1500) * width / 3000)
        row = int(top + (x * sine + y * cosine + 1050) * width / 3000)
        return tuple(rows[row][column * step:column * step + 3])

    return color


def path_x(y):
    return -40 - y * math.tan(math.radians(50))


def is_chalk(color):
    return min(color) >= 225


def is_red(color):
    return color[0] >= 2 * max(color[1:])


def is_yellow(color):
    return color[0] >= 230 and color[1] >= 180 and color[2] <= 110


def main():
    printed = subprocess.run(
        ["stet", "eval", "site/src/app.stet"], input=STEPS, cwd=PROJECT, text=True,
        stdout=subprocess.PIPE, check=True,
    ).stdout
    box = [float(n) for n in re.search(r"x: ([\d.]+), y: ([\d.]+), width: ([\d.]+)", printed).groups()]
    aiming, revealed = picture("aiming", box), picture("revealed", box)

    # These lines are between the stripes. The ball waits across the last two.
    bare_roof = [(x, y) for y in (-275, -125, 125, 232, 268) for x in range(-860, 861, 10)]
    checks = {
        "all of the approach is chalked": all(
            is_chalk(aiming(path_x(y), y)) for y in range(320, 961, 20)),
        "nothing shows through the roof": all(
            is_red(aiming(x, y)) and aiming(x, y) == aiming(860, y) for x, y in bare_roof),
        "the stripes stand out": not any(is_red(aiming(0, y)) for y in range(-250, 251, 50)),
        "there's no chalk past the barn yet": not any(
            is_chalk(aiming(path_x(y), y)) for y in range(-620, -319, 20)),
        "the roof lifts": not is_red(revealed(-500, -125)),
        "the hidden stretch is then drawn": 15 <= sum(
            max(revealed(path_x(y), y)) <= 130 for y in range(-200, 200, 10)),
        "and so is the rest of the path": all(
            is_chalk(revealed(path_x(y), y)) for y in range(-620, -339, 20)),
        "the ring and the gap can be seen": is_yellow(revealed(-200, -344))
            and is_yellow(revealed(100, -300)),
    }
    for title, holds in checks.items():
        print(f"{'ok' if holds else 'failed'}: {title}")
    sys.exit(not all(checks.values()))


main()
