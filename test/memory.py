#!/usr/bin/env python3
"""Runs the built program with little memory, on pictures that need more."""
import os
import subprocess
import tempfile

DOT = b"P5 1 1 255\n\xff"
DOT_RUNS = ["dot: 1x1", "  row 0: 1 solid"]


def run(*arguments):
    """Returns the exit code, the output, and the command's own messages without the runtime's."""
    command, settings = [os.environ["PROGRAM"], *arguments], {**os.environ, "STET_MEMORY": "200M"}
    done = subprocess.run(command, env=settings, capture_output=True, text=True)
    messages = [line for line in done.stderr.splitlines() if line.startswith("sprite-trim: ")]
    return done.returncode, done.stdout.splitlines(), messages


def write(name, contents, zeros=0):
    """The zeros at the end take no room on the disk."""
    with open(name, "wb") as file:
        file.write(contents)
        file.truncate(len(contents) + zeros)


def too_large(name):
    return f"sprite-trim: {name}: there isn't enough memory for this picture"


with tempfile.TemporaryDirectory(dir=".") as folder:
    os.chdir(folder)
    write("dot", DOT)

    # A damaged picture that's larger than any machine's memory.
    write("overlong", DOT, zeros=1 << 40)
    answer = run("-f", "runs", "dot", "overlong", "dot")
    assert answer == (1, DOT_RUNS * 2, [too_large("overlong")]), answer
    os.chdir("..")
