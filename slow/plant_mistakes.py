#!/usr/bin/env python3
"""Plants each mistake of mistakes.txt in a copy of the project, and sees that it's caught.

With words as arguments, it plants only the mistakes whose titles have one of them.
"""
import os
import re
import shutil
import subprocess
import sys
import tempfile
from concurrent.futures import ThreadPoolExecutor
from dataclasses import dataclass
from pathlib import Path

PROJECT = Path(__file__).resolve().parent.parent

# What's printed when a test or a claim objects. A mistake that doesn't compile prints none of it.
OBJECTION = re.compile(
    r"^(\S+:\d+: )?(failed|not proved|this claim is false|error: other-route).*", re.MULTILINE
)


@dataclass
class Mistake:
    title: str
    file: str
    checks: list
    right: str = ""
    wrong: str = ""


def read_mistakes():
    mistakes = []
    for line in (PROJECT / "slow/mistakes.txt").read_text().splitlines():
        if line.startswith("= "):
            file, checks = line[2:].split(": ")
        elif line.startswith("  - "):
            mistakes[-1].right = line[4:]
        elif line.startswith("  +"):
            mistakes[-1].wrong = line[4:].replace("\\n", "\n")
        elif line and not line.startswith("#"):
            mistakes.append(Mistake(line, file, checks.split(", ")))
    return mistakes


def command_for(check):
    if check.endswith(".py"):
        return ["sh", "-c", f"stet build --dev -o tmp/site && SITE=tmp/site test/{check}"]
    return ["stet", "test" if check.endswith(".tests") else "prove", f"site/src/{check}"]


def run_in_copy(check, file=None, text=None):
    """Runs a check in a copy of the project that has this text in this file."""
    with tempfile.TemporaryDirectory() as folder:
        # saved/ is left out, since it objects to any change in what a save is checked by.
        copy = Path(folder) / "project"
        left_out = shutil.ignore_patterns(".git", "saved", "tmp", "out", "dist")
        shutil.copytree(PROJECT, copy, ignore=left_out)
        if file:
            (copy / "site/src" / file).write_text(text)
        return subprocess.run(
            command_for(check), cwd=copy, text=True, timeout=900,
            stdout=subprocess.PIPE, stderr=subprocess.STDOUT,
        )


def is_caught(mistake):
    text = (PROJECT / "site/src" / mistake.file).read_text()
    if text.count(mistake.right) != 1:
        print(f"STALE   {mistake.title}: its text isn't in {mistake.file} just once", flush=True)
        return False

    for check in mistake.checks:
        run = run_in_copy(check, mistake.file, text.replace(mistake.right, mistake.wrong))
        if run.returncode == 0:
            continue
        if objection := OBJECTION.search(run.stdout):
            print(f"caught  {mistake.title}\n          {objection[0][:130]}", flush=True)
        else:
            print(f"BROKEN  {mistake.title}\n{run.stdout}", flush=True)
        return objection is not None

    print(f"MISSED  {mistake.title}", flush=True)
    return False


def main():
    words = sys.argv[1:] or [""]
    mistakes = [one for one in read_mistakes() if any(word in one.title for word in words)]
    with ThreadPoolExecutor(max(1, os.cpu_count() // 2)) as pool:
        # A check that fails anyway would seem to catch everything.
        for run in pool.map(run_in_copy, {check for one in mistakes for check in one.checks}):
            if run.returncode != 0:
                sys.exit(f"This fails with no mistake planted:\n{run.stdout}")

        caught = sum(pool.map(is_caught, mistakes))

    print(f"{caught} of {len(mistakes)} mistakes were caught.")
    sys.exit(caught < len(mistakes))


main()
