#!/usr/bin/env python3
"""Two decks stall for half an hour, and show a new wholly flagged frame each time.

It takes seconds, and would take minutes if every repeat were compared with every other.
"""
import os
import struct
import subprocess
import zlib

BLOCKS, REPEATS = 24, 30 * 60 * 30
HEADER = b"TAPECAP1" + struct.pack(">HH", BLOCKS, 4)


def frame(counter, mark, serial):
    head = struct.pack(">II", counter, 0) + bytes([mark] * BLOCKS)
    blocks = range(serial * BLOCKS, (serial + 1) * BLOCKS)
    return head + struct.pack(f">I{BLOCKS}I", zlib.crc32(head), *blocks)


def main():
    tape = [frame(counter, 0, counter) for counter in range(10)]
    stall = [frame(4, 1, serial) for serial in range(REPEATS)]
    for name in "ab":
        with open(name, "wb") as file:
            file.write(b"".join([HEADER, *tape[:5], *stall, *tape[5:]]))

    command = [os.environ["PROGRAM"], "combine", "a", "b", "--out", "out"]
    report = subprocess.check_output(command, text=True, timeout=60)
    assert "Nothing needs to be captured again." in report
    with open("out/01-undated.tape", "rb") as file:
        assert file.read() == b"".join([HEADER, *tape])


main()
