#!/usr/bin/env python3
"""Plans for the most minutes, on a tape that's longer still and has a stretch every two seconds.

That's the most choosing that one run can call for, and it should take about as long as combining.
"""
import os
import struct
import subprocess
import zlib

FRAMES, PERIOD = 11 * 3600 * 30, 61


def frame(counter):
    head = struct.pack(">IIBB", counter, 0, counter % PERIOD == 0, 0)
    return head + struct.pack(">III", zlib.crc32(head), 2 * counter, 2 * counter + 1)


def timed(*args):
    """Returns the output, and the processor's time, which other scripts hardly affect."""
    before = os.times()
    output = subprocess.check_output([os.environ["PROGRAM"], *args], text=True)
    return output, sum(os.times()[2:4]) - sum(before[2:4])


def seconds(clock):
    hours, minutes, rest = map(int, clock.split(":"))
    return (hours * 60 + minutes) * 60 + rest


def main():
    with open("long.tape", "wb") as file:
        file.write(b"TAPECAP1" + struct.pack(">HH", 2, 4))
        file.writelines(map(frame, range(FRAMES)))

    _, combining = timed("combine", "long.tape", "--out", "out")
    plan, planning = timed("plan", "long.tape", "--minutes", "600", "--tries", "2")
    assert planning < 2 * combining, (planning, combining)

    # One pass from the start saves a margin. The cue and the other margin leave 35,977 seconds.
    assert plan.splitlines()[1:] == [
        "01-undated.tape    1  0:00:00    1  9:59:38  17,694",
        "",
        "Damage reached: 17,694 of 19,476",
        "Time: 9:59:59",
        "Time to reach it all: 11:00:20",
        "Stretches left out: 0 given up, 0 not lined up",
    ], plan

    # With a spot in each minute, there's still more to capture than there's time for.
    clocks = [f"{minute // 60}:{minute % 60:02}:30" for minute in range(11 * 60)]
    spots = [f"--avoid=1,{clock},{clock}" for clock in clocks]
    plan, planning = timed("plan", "long.tape", "--minutes", "600", *spots)
    assert planning < 2 * combining, (planning, combining)

    # A pass plays no spot if the next one from its start comes after its end.
    passes = [line.split() for line in plan.splitlines()[1:-5]]
    assert len(passes) > 400, plan
    for _, _, start, _, end, _ in passes:
        assert seconds(start) + (30 - seconds(start)) % 60 > seconds(end), (start, end)


main()
