#!/usr/bin/env python3
"""Combines a sample with the built program, and checks every block against the original tape.

It has its own reader and its own vote, written from README.md and SPEC.md.
"""
import collections
import glob
import os
import re
import struct
import subprocess
import sys
import zlib

GOOD, FLAGGED, DOUBTFUL = 0, 1, 2
Frame = collections.namedtuple("Frame", "counter date marks blocks")


def read_frames(path):
    with open(path, "rb") as file:
        magic, count, size = struct.unpack(">8sHH", file.read(12))
        assert magic == b"TAPECAP1"
        while head := file.read(8 + count):
            assert file.read(4) == struct.pack(">I", zlib.crc32(head))
            blocks = [file.read(size) for _ in range(count)]
            yield Frame(*struct.unpack(">II", head[:8]), head[8:], blocks)


def by_place(frames):
    """Keys frames by (run, counter). A sample's runs are too long for a capture to skip one."""
    run, previous, found = 1, -1, {}
    for frame in frames:
        run += frame.counter <= previous
        previous = frame.counter
        found[run, frame.counter] = frame
    return found


def listed_places(report):
    def counter(timecode):
        hours, minutes, seconds, frames = map(int, timecode.split(":"))
        return ((hours * 60 + minutes) * 60 + seconds) * 30 + frames

    rows = re.findall(r"^\S+\.tape +(\d+) +([\d:]+) +([\d:]+) ", report, re.MULTILINE)
    return {(int(run), at) for run, a, b in rows for at in range(counter(a), counter(b) + 1)}


def check_block(mark, block, copies):
    unflagged = [data for flag, data in copies if flag != FLAGGED]
    majority = [data for data in unflagged if 2 * unflagged.count(data) > len(unflagged)]
    if majority:
        assert (mark, block) == (GOOD, majority[0])
    elif unflagged:
        assert mark == DOUBTFUL and block in unflagged
    else:
        assert mark == FLAGGED and (FLAGGED, block) in copies


def main():
    program = os.environ["PROGRAM"]
    subprocess.run([program, "sample", "--out", "in", "--seconds", "300"], check=True)
    paths = sorted(glob.glob("in/capture-*.tape"))
    report = subprocess.check_output([program, "combine", *paths, "--out", "out"], text=True)

    original = by_place(read_frames("in/original.tape"))
    captures = [by_place(read_frames(path)) for path in paths]
    listed = listed_places(report)

    # Every frame of every capture is in the sessions once, in the tape's order.
    names = sorted(glob.glob("out/*.tape"))
    written = [(name, frame) for name in names for frame in read_frames(name)]
    places = sorted(set().union(*captures))
    assert [frame.counter for _, frame in written] == [counter for _, counter in places]
    assert not os.path.exists("out/unmatched")
    assert len(names) == len({frame.date for frame in original.values()} - {0})

    for place, (name, frame) in zip(places, written):
        copies = [capture[place] for capture in captures if place in capture]
        for index, (mark, block) in enumerate(zip(frame.marks, frame.blocks)):
            check_block(mark, block, [(copy.marks[index], copy.blocks[index]) for copy in copies])
        if any(frame.marks):
            assert place in listed
        if any(copy.date for copy in copies):
            assert frame.date == original[place].date and str(frame.date) in name.replace("-", "")

    # A frame that no capture has is listed, if a later frame of its run shows that it's missing.
    ends, have = dict(places), set(places)
    for run, counter in original:
        if (run, counter) > places[0] and counter < ends[run] and (run, counter) not in have:
            assert (run, counter) in listed
    assert len(listed) < len(original) / 5


main()
