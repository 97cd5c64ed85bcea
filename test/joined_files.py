#!/usr/bin/env python3
"""Joins parts of samples in one file. They have to land where they do in a file each."""
import glob
import os
import re
import subprocess

PROGRAM = os.environ["PROGRAM"]
HEADER_SIZE, FRAME_SIZE = 12, 3108


def sample(seed):
    """Returns the paths of the original, and of four captures."""
    options = ["--out", f"in-{seed}", "--seed", str(seed), "--captures", "4"]
    subprocess.run([PROGRAM, "sample", *options], check=True)
    return [f"in-{seed}/original.tape", *sorted(glob.glob(f"in-{seed}/capture-*.tape"))]


def read(path):
    with open(path, "rb") as file:
        return file.read()


def combine(out, captures, contents):
    """Returns the session files' names with their sizes, and the counts of missing frames."""
    paths = [f"{out}-{index}.tape" for index in range(len(contents))]
    for path, content in zip(paths, contents):
        with open(path, "wb") as file:
            file.write(content)

    command = [PROGRAM, "combine", *captures, *paths, "--out", out]
    report = subprocess.check_output(command, text=True)
    names = sorted(glob.glob("**/*.tape", root_dir=out, recursive=True))
    missing = re.findall(r"^(\S+) +(\d+) .* (\d+) missing frame", report, re.MULTILINE)
    return [(name, os.path.getsize(f"{out}/{name}")) for name in names], missing


def check(name, captures, parts):
    joined = combine(f"{name}-joined", captures, [b"".join(parts)])
    apart = combine(f"{name}-apart", captures, parts)
    assert joined == apart, (name, joined, apart)


def late_start():
    """The second capture has a dropout just where the first begins."""
    for seed in (42, 70):
        _, first, second, third, _ = sample(seed)
        check(f"late-{seed}", [third], [read(first), read(second)])


def cut(path, passes):
    """Returns a file for each pass, which is given by the run and second of both its ends."""
    content, frames, run, previous = read(path), [], 1, -1
    for at in range(HEADER_SIZE, len(content), FRAME_SIZE):
        counter = int.from_bytes(content[at : at + 4], "big")
        run += counter < previous
        previous = counter
        frames.append(((run, counter // 30), content[at : at + FRAME_SIZE]))

    return [
        content[:HEADER_SIZE] + b"".join(frame for second, frame in frames if a <= second <= b)
        for a, b in passes
    ]


def next_counter():
    """A pass begins at the counter after the last one's, in another run."""
    original, *three, _ = sample(1)
    check("back", three, cut(original, [((1, 28), (2, 24)), ((1, 25), (2, 28))]))
    ahead = [((1, 0), (1, 18)), ((2, 19), (2, 25)), ((2, 11), (2, 27))]
    check("ahead", three, cut(original, ahead))

    _, *three, fourth = sample(386)
    options = ["--minutes", "1", "--cue", "0", "--margin", "1"]
    plan = subprocess.check_output([PROGRAM, "plan", *three, *options], text=True)
    times = re.findall(r" (\d+) +0:(\d\d):(\d\d)", plan)
    ends = [(int(run), 60 * int(minutes) + int(seconds)) for run, minutes, seconds in times]
    assert ((3, 3), (4, 4)) in zip(ends[1::2], ends[2::2])
    check("planned", three, cut(fourth, zip(ends[::2], ends[1::2])))


late_start()
next_counter()
