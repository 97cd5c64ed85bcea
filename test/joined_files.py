#!/usr/bin/env python3
"""Joins parts of samples in one file. They have to land where they do in a file each."""
import glob
import re

import tapes


def sample(seed):
    """Returns the paths of the original, and of four captures."""
    tapes.run("sample", "--out", f"in-{seed}", "--seed", seed, "--captures", 4)
    return [f"in-{seed}/original.tape", *sorted(glob.glob(f"in-{seed}/capture-*.tape"))]


def combine(out, captures, contents):
    """Returns the session files' names with their sizes, and the counts of missing frames."""
    report = tapes.run("combine", *captures, *tapes.write_files(out, contents), "--out", out)
    missing = re.findall(r"^(\S+) +(\d+) .* (\d+) missing frame", report, re.MULTILINE)
    return tapes.session_sizes(out), missing


def check(name, captures, parts):
    joined = combine(f"{name}-joined", captures, [b"".join(parts)])
    apart = combine(f"{name}-apart", captures, parts)
    assert joined == apart, (name, joined, apart)


def late_start():
    """The second capture has a dropout just where the first begins."""
    for seed in (42, 70):
        _, first, second, third, _ = sample(seed)
        check(f"late-{seed}", [third], [tapes.read_bytes(first), tapes.read_bytes(second)])


def cut(path, passes):
    """Returns a file for each pass, which is given by the run and second of both its ends."""
    placed = tapes.with_places(tapes.read_frames(path))
    frames = [((run, counter // 30), frame.encoded) for (run, counter), frame in placed]
    parts = [[frame for second, frame in frames if a <= second <= b] for a, b in passes]
    return [tapes.encode_file(tapes.SAMPLE_SHAPE, part) for part in parts]


def next_counter():
    """A pass begins at the counter after the last one's, in another run."""
    original, *three, _ = sample(1)
    check("back", three, cut(original, [((1, 28), (2, 24)), ((1, 25), (2, 28))]))
    ahead = [((1, 0), (1, 18)), ((2, 19), (2, 25)), ((2, 11), (2, 27))]
    check("ahead", three, cut(original, ahead))

    _, *three, fourth = sample(386)
    plan = tapes.run("plan", *three, "--minutes", 1, "--cue", 0, "--margin", 1)
    times = re.findall(r" (\d+) +(0:\d\d:\d\d)", plan)
    ends = [(int(run), tapes.seconds(clock)) for run, clock in times]
    assert ((3, 3), (4, 4)) in zip(ends[1::2], ends[2::2])
    check("planned", three, cut(fourth, zip(ends[::2], ends[1::2])))


late_start()
next_counter()
