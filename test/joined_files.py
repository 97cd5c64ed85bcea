#!/usr/bin/env python3
"""Joins parts of samples in one file. They have to land where they do in a file each."""
import glob
import os
import re
import subprocess

PROGRAM = os.environ["PROGRAM"]


def sample(seed):
    """Returns the paths of the original, and of four captures."""
    options = ["--out", f"in-{seed}", "--seed", str(seed), "--captures", "4"]
    subprocess.run([PROGRAM, "sample", *options], check=True)
    return [f"in-{seed}/original.tape", *sorted(glob.glob(f"in-{seed}/capture-*.tape"))]


def read(path):
    with open(path, "rb") as file:
        return file.read()


def combine(out, captures, contents):
    """Returns the session files' names with their sizes, and the counts of missing frames."""
    paths = [f"{out}-{index}.tape" for index in range(len(contents))]
    for path, content in zip(paths, contents):
        with open(path, "wb") as file:
            file.write(content)

    command = [PROGRAM, "combine", *captures, *paths, "--out", out]
    report = subprocess.check_output(command, text=True)
    names = sorted(glob.glob("**/*.tape", root_dir=out, recursive=True))
    missing = re.findall(r"^(\S+) +(\d+) .* (\d+) missing frame", report, re.MULTILINE)
    return [(name, os.path.getsize(f"{out}/{name}")) for name in names], missing


def check(name, captures, parts):
    joined = combine(f"{name}-joined", captures, [b"".join(parts)])
    apart = combine(f"{name}-apart", captures, parts)
    assert joined == apart, (name, joined, apart)


def late_start():
    """The second capture has a dropout just where the first begins."""
    for seed in (42, 70):
        _, first, second, third, _ = sample(seed)
        check(f"late-{seed}", [third], [read(first), read(second)])


late_start()
