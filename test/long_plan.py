#!/usr/bin/env python3
"""Plans for the most minutes, on a tape that's longer still and has a stretch every two seconds.

That's the most choosing that one run can call for, and it should take about as long as combining.
"""
import os
import struct

import tapes
from tapes import seconds

FRAMES, PERIOD = 11 * 3600 * 30, 61


def frame(counter):
    marks = [tapes.GOOD if counter % PERIOD else tapes.FLAGGED, tapes.GOOD]
    blocks = [struct.pack(">I", 2 * counter + index) for index in (0, 1)]
    return tapes.encode_frame(counter, marks, blocks)


def timed(*args):
    """Returns the output, and the processor's time, which other scripts hardly affect."""
    before = os.times()
    output = tapes.run(*args)
    return output, sum(os.times()[2:4]) - sum(before[2:4])


def main():
    [path] = tapes.write_files("long", [tapes.encode_file((2, 4), map(frame, range(FRAMES)))])

    _, combining = timed("combine", path, "--out", "out")
    plan, planning = timed("plan", path, "--minutes", "600", "--tries", "2")
    assert planning < 2 * combining, (planning, combining)

    # One pass from the start saves a margin. The cue and the other margin leave 35,977 seconds.
    assert plan.splitlines()[1:] == [
        "01-undated.tape    1  0:00:00    1  9:59:38  17,694",
        "",
        "Damage reached: 17,694 of 19,476",
        "Time: 9:59:59",
        "Time to reach it all: 11:00:20",
        "Stretches left out: 0 given up, 0 not lined up",
    ], plan

    # With a spot in each minute, there's still more to capture than there's time for.
    clocks = [f"{minute // 60}:{minute % 60:02}:30" for minute in range(11 * 60)]
    spots = [f"--avoid=1,{clock},{clock}" for clock in clocks]
    plan, planning = timed("plan", path, "--minutes", "600", *spots)
    assert planning < 2 * combining, (planning, combining)

    # A pass plays no spot if the next one from its start comes after its end.
    passes = [line.split() for line in plan.splitlines()[1:-5]]
    assert len(passes) > 400, plan
    for _, _, start, _, end, _ in passes:
        assert seconds(start) + (30 - seconds(start)) % 60 > seconds(end), (start, end)


main()
