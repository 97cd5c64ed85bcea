#!/usr/bin/env python3
"""Long captures that are worn in one way all through. Each takes seconds.

One would take minutes if its repeats, or its gaps, were all compared with each other.
"""
import glob
import os
import random
import struct

import tapes

BLOCKS, HALF_AN_HOUR = 24, 30 * 60 * 30
SHAPE = (BLOCKS, 8)
BLUE = [b"B" * 8] * BLOCKS
rng = random.Random(1)


def picture(counter):
    return [struct.pack(">II", counter, index) for index in range(BLOCKS)]


def frame(counter, blocks, flagged=0.0, wrong=0.0):
    marks = [rng.random() < flagged for _ in blocks] if flagged else [False] * BLOCKS
    shown = [
        rng.randbytes(8) if mark or (wrong and rng.random() < wrong) else block
        for mark, block in zip(marks, blocks)
    ]
    return tapes.encode_frame(counter, marks, shown)


def clean(counters):
    return [frame(counter, picture(counter)) for counter in counters]


def check(name, captures, tape, set_aside=0):
    paths = tapes.write_files(name, (tapes.encode_file(SHAPE, frames) for frames in captures))
    tapes.run("combine", *paths, "--out", name, timeout=30)
    session, *others = sorted(os.listdir(name))
    assert session == "1".zfill(max(len(str(1 + set_aside)), 2)) + "-undated.tape", name
    assert others == (["report.txt", "unmatched"] if set_aside else ["report.txt"]), name
    assert len(glob.glob(f"{name}/unmatched/*")) == set_aside, name
    assert tapes.read_bytes(f"{name}/{session}") == tapes.encode_file(SHAPE, tape), name


def stalls():
    for shown, blocks in [("picture", picture(4)), ("blue", BLUE)]:
        tape = clean(range(4)) + [frame(4, blocks), frame(5, BLUE)] + clean(range(6, 10))
        for wrong in (0.0, 0.01):
            stall = [frame(4, blocks, 0.2, wrong) for _ in range(HALF_AN_HOUR)]
            stalled = tape[:4] + stall + tape[5:]
            for others, captures in enumerate([[], [tape], [stalled]]):
                check(f"stall-{shown}-{wrong}-{others}", [stalled, *captures], tape)


def garbled_stall():
    tape = clean(range(10))
    stall = [frame(4, picture(4), wrong=1.0) for _ in range(HALF_AN_HOUR)]
    check("garbled", [tape[:5] + stall + tape[5:]], tape, set_aside=len(stall))


def gaps():
    tape = clean(range(4 * HALF_AN_HOUR))
    check("gaps", [tape[::2]], tape[::2])
    check("gaps-rewound", [tape[::2] + tape[:6:2]], tape[::2])
    check("gaps-filled", [tape[::2], tape], tape)

    # Two captures have their own gaps, and the shorter one is rewound at the end.
    shown = [[at for at in range(len(tape)) if rng.random() < part] for part in (0.6, 0.5)]
    longer, shorter = ([tape[at] for at in places] for places in shown)
    either = [tape[at] for at in sorted(set().union(*shown))]
    check("gaps-uneven", [longer, shorter + shorter[:90]], either)


stalls()
garbled_stall()
gaps()
