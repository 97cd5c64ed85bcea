#!/usr/bin/env python3
"""Two decks stall for half an hour, and show a new wholly flagged frame each time.

It takes seconds, and would take minutes if every repeat were compared with every other.
"""
import struct

import tapes

BLOCKS, REPEATS = 24, 30 * 60 * 30
SHAPE = (BLOCKS, 4)


def frame(counter, mark, serial):
    blocks = [struct.pack(">I", serial * BLOCKS + index) for index in range(BLOCKS)]
    return tapes.encode_frame(counter, [mark] * BLOCKS, blocks)


def main():
    tape = [frame(counter, tapes.GOOD, counter) for counter in range(10)]
    stall = [frame(4, tapes.FLAGGED, serial) for serial in range(REPEATS)]
    stalled = tapes.encode_file(SHAPE, tape[:5] + stall + tape[5:])
    paths = tapes.write_files("stalled", [stalled, stalled])

    report = tapes.run("combine", *paths, "--out", "out", timeout=60)
    assert "Nothing needs to be captured again." in report
    assert tapes.read_bytes("out/01-undated.tape") == tapes.encode_file(SHAPE, tape)


main()
