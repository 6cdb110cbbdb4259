#!/usr/bin/env python3
"""Runs a long list of sheets that don't all fit at once. Use `PROGRAM=$PWD/tmp/main slow/forty_sheets.py`."""
import os
import sys

sys.path.append(os.path.join(os.path.dirname(__file__), "../test"))
from support.files import write_forty_sheets
from support.memory import check_against_one_core
from support.runner import run_tests


def test_forty_grids_are_all_printed_without_stalling():
    sheets = write_forty_sheets()
    for megabytes in (256, 128):
        answer = check_against_one_core(["--grid", "16x16", "-f", "json", *sheets], megabytes, 4)
        assert (answer.code, answer.messages) == (0, []), answer


run_tests(globals())
