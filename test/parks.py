#!/usr/bin/env python3
"""Holds each number in parks.txt to its trees, its starting squares and both sides' par."""
import os
import pathlib
import re
import subprocess


def describe(number):
    """Returns a park's line for parks.txt, read from what the built program prints."""
    command = [os.environ["PROGRAM"], "--park", number]
    printed = subprocess.check_output(command, input="swap\n", text=True, timeout=50)
    rows = [row[1::3] for row in re.findall(r"^\|(.*)\|", printed, re.MULTILINE)]
    assert rows[:5] == rows[5:], f"the two sides start on different squares in park {number}"
    return " ".join(["/".join(rows[:5]), *re.findall(r"par (\d+)\.", printed), number])


lines = pathlib.Path(__file__).with_name("parks.txt").read_text().splitlines()
for expected in lines:
    if not expected.startswith("//"):
        found = describe(expected.split()[-1])
        assert found == expected, f"\nexpected {expected}\n   found {found}"
