#!/usr/bin/env python3
"""Plants each mistake of mistakes.txt in a copy of the project, and sees that it's caught.

Given words, it plants only the mistakes whose titles have one of them.
"""
import shutil
import subprocess
import sys
import tempfile
from pathlib import Path

PROJECT = Path(__file__).resolve().parent.parent


def read_mistakes():
    for block in (PROJECT / "slow/mistakes.txt").read_text().strip().split("\n\n"):
        if not block.startswith("#"):
            title, file, old, new, command = block.split("\n")
            yield title, file, old.removeprefix("- "), new.removeprefix("+ "), command


def run(command, folder):
    return subprocess.run(command.split(), cwd=folder, capture_output=True, text=True)


def plant(folder, file, old, new, command):
    path = folder / file
    source = path.read_text()
    if source.count(old) != 1:
        return "OUT OF DATE"
    if run(command, folder).returncode != 0:
        return "FAILS ANYWAY"

    path.write_text(source.replace(old, new))
    try:
        # A mistake that doesn't compile shows nothing, unless it's a claim that refuses it.
        checked = run("stet check", folder)
        if checked.returncode != 0:
            return "caught" if "other-route" in checked.stdout + checked.stderr else "WON'T COMPILE"
        return "caught" if run(command, folder).returncode != 0 else "MISSED"
    finally:
        path.write_text(source)


def main(words):
    outcomes = []
    with tempfile.TemporaryDirectory() as temporary:
        folder = Path(temporary) / "project"
        shutil.copytree(PROJECT, folder, ignore=shutil.ignore_patterns(".git", "tmp", "node_modules"))
        for title, *mistake in read_mistakes():
            if not words or any(word in title for word in words):
                outcomes.append(plant(folder, *mistake))
                print(f"{outcomes[-1]}: {title}", flush=True)

    print(f"{outcomes.count('caught')} of {len(outcomes)} were caught.")
    return 0 if set(outcomes) == {"caught"} else 1


sys.exit(main(sys.argv[1:]))
