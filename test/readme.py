#!/usr/bin/env python3
"""Runs README.md's examples in order, and checks that they print what it shows."""
import os
import pathlib
import re
import subprocess

README = pathlib.Path(__file__).resolve().parent.parent / "README.md"


def main():
    os.mkdir("tmp")
    os.symlink(os.environ["PROGRAM"], "tmp/tapemend")

    outputs = []
    for line in re.findall(r"^ {4,}(\S.*)", README.read_text(), re.MULTILINE):
        # The program is built already, and the sample gives none of the warnings that are shown.
        if line.startswith(("stet ", "Footage may be missing: ")):
            continue
        if line.startswith(("tmp/tapemend ", "cp ")):
            outputs.append(subprocess.check_output(line, shell=True, text=True))
        else:
            assert line in outputs[-1].splitlines(), (line, outputs[-1])
    assert outputs


main()
