#!/usr/bin/env python3
"""Plays the built program through pipes, a line at a time, by typing what each hint says."""
import os
import re
import signal
import subprocess

signal.alarm(55)  # An answer that never arrives would otherwise hang this script.


def read_until(game, pattern):
    for line in game.stdout:
        if found := re.search(pattern, line):
            return found
    raise AssertionError(f"the output ended before {pattern}")


for park in [1, 2, 18, 2**64 - 1]:
    for side in ["sulker", "friends"]:
        command = [os.environ["PROGRAM"], "--park", str(park), "--side", side]
        with subprocess.Popen(command, stdin=subprocess.PIPE, stdout=subprocess.PIPE, text=True) as game:
            counts = []
            while count := read_until(game, r"(?:hug within|hug him in) (\d+) move|^HUG!")[1]:
                counts.append(int(count))
                print("hint", file=game.stdin, flush=True)
                print(read_until(game, r"^Hint: .*\((.+)\)")[1], file=game.stdin, flush=True)

            par = len(counts)
            assert counts == list(range(par, 0, -1)), counts
            read_until(game, rf"That took {par} moves, and par is {par}\. Well played, with a little help\.$")
            game.communicate("quit\n")
            assert game.returncode == 0
