#!/usr/bin/env python3
"""Captures the listed stretches of a sample again, as README.md advises, and combines them too.

It mustn't matter whether they're saved in one file, which then goes back here and there, or in a
file each. Nor must their order in the one file.
"""
import bisect
import random

import tapes

MARGIN = 3 * 30


def combine(paths, out):
    """Returns the session files' names with their sizes, and each stretch's run, first and last."""
    report = tapes.run("combine", *paths, "--out", out)
    return tapes.session_sizes(out), tapes.listed_stretches(report)


def save(stem, files):
    """Takes the recaptures that each file is to have, and returns the files' paths."""
    return tapes.write_files(stem, (tapes.encode_file(tapes.SAMPLE_SHAPE, own) for own in files))


def length(stretches):
    return sum(last + 1 - first for _, first, last in stretches)


def outermost(stretches):
    """Leaves out a stretch that's inside another, as the row of an unmatched version often is."""

    def is_inside(a, b):
        return a != b and a[0] == b[0] and b[1] <= a[1] and a[2] <= b[2]

    return [a for a in stretches if not any(is_inside(a, b) for b in stretches)]


def main():
    tapes.run("sample", "--out", "in", "--seconds", 1200, "--seed", 3, "--captures", 4)
    three = [f"in/capture-{number}.tape" for number in (1, 2, 3)]
    sessions, stretches = combine(three, "three")

    placed = list(tapes.with_places(tapes.read_frames("in/capture-4.tape")))
    places, frames = [place for place, _ in placed], [frame.encoded for _, frame in placed]

    recaptures = []
    for run, first, last in outermost(stretches):
        start = max(bisect.bisect_left(places, (run, first)) - MARGIN, 0)
        recaptures.append(b"".join(frames[start : bisect.bisect(places, (run, last)) + MARGIN]))

    shuffled = recaptures[::-1]
    random.Random(3).shuffle(shuffled)

    apart = [[recapture] for recapture in recaptures]
    each_sessions, each_stretches = combine(three + save("in/stretch", apart), "each")
    one_sessions, one_stretches = combine(three + save("in/all", [recaptures]), "one")
    assert [name for name, _ in one_sessions] == [name for name, _ in sessions]
    assert one_sessions == each_sessions
    out_of_order = combine(three + save("in/shuffled", [shuffled]), "shuffled")
    assert out_of_order == (one_sessions, one_stretches)

    # Where stretches overlap, their files have a vote each, so other blocks may come out doubtful.
    for left in (each_stretches, one_stretches):
        assert {run for run, _, _ in left} == {1, 2, 3}
        assert length(left) <= 22 * 30 < length(stretches)


main()
