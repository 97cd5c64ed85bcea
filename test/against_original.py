#!/usr/bin/env python3
"""Combines a sample with the built program, and checks every block against the original tape.

Its reader and its vote aren't the program's. They're written from README.md and SPEC.md.
"""
import glob
import os

import tapes
from tapes import DOUBTFUL, FLAGGED, GOOD


def check_block(mark, block, copies):
    unflagged = [data for flag, data in copies if flag != FLAGGED]
    majority = [data for data in unflagged if 2 * unflagged.count(data) > len(unflagged)]
    if majority:
        assert (mark, block) == (GOOD, majority[0])
    elif unflagged:
        assert mark == DOUBTFUL and block in unflagged
    else:
        assert mark == FLAGGED and (FLAGGED, block) in copies


def main():
    tapes.run("sample", "--out", "in", "--seconds", 300)
    paths = sorted(glob.glob("in/capture-*.tape"))
    stretches = tapes.listed_stretches(tapes.run("combine", *paths, "--out", "out"))

    original = dict(tapes.with_places(tapes.read_frames("in/original.tape")))
    captures = [dict(tapes.with_places(tapes.read_frames(path))) for path in paths]
    listed = {(run, at) for run, first, last in stretches for at in range(first, last + 1)}

    # Every frame of every capture is in the sessions once, in the tape's order.
    names = sorted(glob.glob("out/*.tape"))
    written = [(name, frame) for name in names for frame in tapes.read_frames(name)]
    places = sorted(set().union(*captures))
    assert [frame.counter for _, frame in written] == [counter for _, counter in places]
    assert not os.path.exists("out/unmatched")
    assert len(names) == len({frame.date for frame in original.values()} - {0})

    for place, (name, frame) in zip(places, written):
        copies = [capture[place] for capture in captures if place in capture]
        for index, mark in enumerate(frame.marks):
            shown = [(copy.marks[index], copy.block(index)) for copy in copies]
            check_block(mark, frame.block(index), shown)
        if any(frame.marks):
            assert place in listed
        if any(copy.date for copy in copies):
            assert frame.date == original[place].date and str(frame.date) in name.replace("-", "")

    # A frame that no capture has is listed, if a later frame of its run shows that it's missing.
    ends, have = dict(places), set(places)
    for run, counter in original:
        if (run, counter) > places[0] and counter < ends[run] and (run, counter) not in have:
            assert (run, counter) in listed
    assert len(listed) < len(original) / 5


main()
