#!/usr/bin/env python3
"""Captures the listed stretches of a sample again, as README.md advises, and combines them too.

It mustn't matter whether they're saved in one file, which then goes back here and there, or in a
file each. Nor must their order in the one file.
"""
import bisect
import glob
import os
import random
import re
import subprocess

PROGRAM = os.environ["PROGRAM"]
HEADER_SIZE, FRAME_SIZE = 12, 3108
MARGIN = 3 * 30


def combine(paths, out):
    """Returns the session files' names with their sizes, and each stretch's run, first and last."""
    report = subprocess.check_output([PROGRAM, "combine", *paths, "--out", out], text=True)
    names = sorted(glob.glob("**/*.tape", root_dir=out, recursive=True))
    rows = re.findall(r"^\S+\.tape +(\d+) +([\d:]+) +([\d:]+) ", report, re.MULTILINE)
    sessions = [(name, os.path.getsize(f"{out}/{name}")) for name in names]
    return sessions, [(int(run), counter(first), counter(last)) for run, first, last in rows]


def counter(timecode):
    hours, minutes, seconds, frames = map(int, timecode.split(":"))
    return ((hours * 60 + minutes) * 60 + seconds) * 30 + frames


def length(stretches):
    return sum(last + 1 - first for _, first, last in stretches)


def outermost(stretches):
    """Leaves out a stretch that's inside another, as the row of an unmatched version often is."""

    def is_inside(a, b):
        return a != b and a[0] == b[0] and b[1] <= a[1] and a[2] <= b[2]

    return [a for a in stretches if not any(is_inside(a, b) for b in stretches)]


def main():
    options = ["--seconds", "1200", "--seed", "3", "--captures", "4"]
    subprocess.run([PROGRAM, "sample", "--out", "in", *options], check=True)
    three = [f"in/capture-{number}.tape" for number in (1, 2, 3)]
    sessions, stretches = combine(three, "three")

    with open("in/capture-4.tape", "rb") as file:
        header = file.read(HEADER_SIZE)
        frames = list(iter(lambda: file.read(FRAME_SIZE), b""))
    places, run, previous = [], 1, -1
    for frame in frames:
        at = int.from_bytes(frame[:4], "big")
        run += at < previous
        previous = at
        places.append((run, at))

    recaptures = []
    for run, first, last in outermost(stretches):
        start = max(bisect.bisect_left(places, (run, first)) - MARGIN, 0)
        recaptures.append(b"".join(frames[start : bisect.bisect(places, (run, last)) + MARGIN]))

    files = {f"in/stretch-{index}.tape": body for index, body in enumerate(recaptures)}
    shuffled = recaptures[::-1]
    random.Random(3).shuffle(shuffled)
    together = {"in/all.tape": b"".join(recaptures), "in/shuffled.tape": b"".join(shuffled)}
    for path, body in [*files.items(), *together.items()]:
        with open(path, "wb") as file:
            file.write(header + body)

    each_sessions, each_stretches = combine(three + list(files), "each")
    one_sessions, one_stretches = combine(three + ["in/all.tape"], "one")
    assert [name for name, _ in one_sessions] == [name for name, _ in sessions]
    assert one_sessions == each_sessions
    assert combine(three + ["in/shuffled.tape"], "shuffled") == (one_sessions, one_stretches)

    # Where stretches overlap, their files have a vote each, so other blocks may come out doubtful.
    for left in (each_stretches, one_stretches):
        assert {run for run, _, _ in left} == {1, 2, 3}
        assert length(left) <= 22 * 30 < length(stretches)


main()
