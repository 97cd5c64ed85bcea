"""What the scripts share: the capture format, and reading what the program prints.

It's written from README.md, and uses none of the program's code, so that it can check that code.
"""
import collections
import glob
import os
import re
import struct
import subprocess
import zlib

GOOD, FLAGGED, DOUBTFUL = 0, 1, 2
HEADER_SIZE = 12

# The blocks in a sample's frame, and the bytes in each.
SAMPLE_SHAPE = (24, 128)


def run(*args, timeout=None):
    """Runs the built program, which has to succeed, and returns what it printed."""
    command = [os.environ["PROGRAM"], *map(str, args)]
    return subprocess.check_output(command, text=True, timeout=timeout)


class Frame(collections.namedtuple("Frame", "counter date marks encoded")):
    """`encoded` is the whole frame, as its file has it."""

    def block(self, index):
        start = 12 + len(self.marks)
        size = (len(self.encoded) - start) // len(self.marks)
        return self.encoded[start + index * size : start + (index + 1) * size]


def read_frames(*paths):
    for path in paths:
        with open(path, "rb") as file:
            magic, count, size = struct.unpack(">8sHH", file.read(HEADER_SIZE))
            assert magic == b"TAPECAP1"
            frame_size = 12 + count * (1 + size)
            while encoded := file.read(frame_size):
                counter, date, marks, checksum = struct.unpack_from(f">II{count}sI", encoded)
                assert len(encoded) == frame_size and checksum == zlib.crc32(encoded[: 8 + count])
                yield Frame(counter, date, marks, encoded)


def with_places(frames):
    """Yields each frame after its (run, counter). The frames have to play straight through.

    A sample's captures never stall or go back, and its runs are too long for one to be skipped.
    """
    number, previous = 1, -1
    for frame in frames:
        number += frame.counter <= previous
        previous = frame.counter
        yield (number, frame.counter), frame


def encode_frame(counter, marks, blocks):
    """The frame has no date."""
    head = struct.pack(">II", counter, 0) + bytes(marks)
    return b"".join([head, struct.pack(">I", zlib.crc32(head)), *blocks])


def encode_file(shape, encoded_frames):
    return b"".join([b"TAPECAP1", struct.pack(">HH", *shape), *encoded_frames])


def read_bytes(path):
    with open(path, "rb") as file:
        return file.read()


def write_files(stem, contents):
    """Writes STEM-0.tape, STEM-1.tape and so on, and returns their paths."""
    paths = []
    for index, content in enumerate(contents):
        paths.append(f"{stem}-{index}.tape")
        with open(paths[-1], "wb") as file:
            file.write(content)
    return paths


def session_sizes(folder):
    """Returns the name and the size of each session's file, with those in `unmatched`."""
    names = sorted(glob.glob("**/*.tape", root_dir=folder, recursive=True))
    return [(name, os.path.getsize(f"{folder}/{name}")) for name in names]


def seconds(clock):
    """Reads a time in a plan, such as 0:01:26."""
    hours, minutes, rest = map(int, clock.split(":"))
    return (hours * 60 + minutes) * 60 + rest


def counter(timecode):
    """Reads a time in a report, such as 0:01:26:04."""
    clock, frames = timecode.rsplit(":", 1)
    return seconds(clock) * 30 + int(frames)


def listed_stretches(report):
    """Returns the run, first counter and last counter of each stretch whose run is known."""
    rows = re.findall(r"^\S+\.tape +(\d+) +([\d:]+) +([\d:]+) ", report, re.MULTILINE)
    return [(int(number), counter(first), counter(last)) for number, first, last in rows]
