#!/usr/bin/env python3
"""Plants each mistake of mistakes.txt in a copy of the project, and checks that it's caught.

Give it some words to plant only the mistakes whose headings have one of them.
"""
import pathlib
import shutil
import subprocess
import sys
import tempfile

PROJECT = pathlib.Path(__file__).resolve().parent.parent


def read_mistakes():
    text = (PROJECT / "slow/mistakes.txt").read_text()
    lines = [line for line in text.splitlines() if line and not line.startswith("#")]
    for heading, right, wrong in zip(lines[0::3], lines[1::3], lines[2::3]):
        yield heading, right[2:].replace("\\n", "\n"), wrong[2:].replace("\\n", "\n")


def passes(folder, *arguments):
    return subprocess.run(["stet", *arguments], cwd=folder, capture_output=True).returncode == 0


def outcome_of(folder, heading, right, wrong):
    module, catcher, _ = heading.split(" | ")
    command, name = catcher.split()
    arguments = [command, name if command == "prove" else f"site/src/{name}.tests"]
    file = folder / f"site/src/{module}.stet"
    source = file.read_text()
    if source.count(right) != 1:
        return "STALE"

    # A failure shows nothing unless the mistake is what caused it.
    if not passes(folder, *arguments):
        return "FAILS ANYWAY"
    file.write_text(source.replace(right, wrong))
    try:
        if not passes(folder, "check"):
            return "WON'T COMPILE"
        return "MISSED" if passes(folder, *arguments) else "caught"
    finally:
        file.write_text(source)


def main(words):
    outcomes = []
    with tempfile.TemporaryDirectory() as temporary:
        folder = pathlib.Path(temporary) / "project"
        shutil.copytree(PROJECT, folder, ignore=shutil.ignore_patterns(".git", "tmp", "dist"))
        for heading, right, wrong in read_mistakes():
            if not words or any(word in heading for word in words):
                outcomes.append(outcome_of(folder, heading, right, wrong))
                print(f"{outcomes[-1]:13} {heading}", flush=True)

    print(f"{outcomes.count('caught')} of {len(outcomes)} were caught.")
    return 0 if set(outcomes) == {"caught"} else 1


if __name__ == "__main__":
    sys.exit(main(sys.argv[1:]))
