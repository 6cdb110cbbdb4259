#!/usr/bin/env python3
"""Runs a long list of sheets that don't all fit at once. Use `PROGRAM=$PWD/tmp/main slow/forty_sheets.py`."""
import os
import sys
import tempfile

sys.path.append(os.path.join(os.path.dirname(__file__), "../test"))
from limited import run_against_one_core, write_discs

with tempfile.TemporaryDirectory() as folder:
    os.chdir(folder)
    write_discs("big.pgm", 4096, 4096)
    write_discs("small.pgm", 4096, 3072)
    sheets = ["big.pgm", *["small.pgm"] * 3] * 10
    for megabytes in (256, 128):
        answer = run_against_one_core(["--grid", "16x16", "-f", "json", *sheets], megabytes, 4)
        assert (answer.code, answer.messages) == (0, []), answer
