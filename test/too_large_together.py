#!/usr/bin/env python3
"""Runs the built program on lists of files that fit in memory one at a time, but not all at once."""
import os

from support.files import discs, frame, pipe_from, repeated, write_atlas, write_forty_sheets, write_pgm
from support.memory import check_against_one_core, check_within_limit
from support.runner import run_tests


def test_more_memory_never_means_more_refusals():
    write_pgm("dot.pgm", [b"\xff"])
    write_pgm("stripes.pgm", repeated(b"\0\x80", 400, 400))
    arguments = ["--grid", "1x1", "-f", "json", "dot.pgm", *["stripes.pgm"] * 3, "dot.pgm"]
    expected = check_within_limit(arguments, 2000, 4).answer
    assert expected.code == 0
    for megabytes in (80, 96, 128, 160) * 3:
        answer = check_within_limit(arguments, megabytes, 4).answer
        assert answer == expected, (megabytes, answer)


def test_more_cores_neither_refuse_more_nor_stall():
    sheets = write_forty_sheets()
    for arguments, megabytes in ((["-f", "runs", *sheets], 96), (["--grid", "16x16", "-f", "json", *sheets[:8]], 128)):
        answer = check_against_one_core(arguments, megabytes, 4)
        assert (answer.code, answer.messages) == (0, []), answer


def test_a_pipe_among_crowded_files_is_read_once():
    write_pgm("big.pgm", discs(4096, 4096))
    for name, image in (("big.json", "big.pgm"), ("piped.json", "input")):
        write_atlas(name, image, {"all": frame(0, 0, 4096, 4096)})

    # The pipe holds a picture, a description, or a description's picture.
    for options, source, name in (
        ([], "big.pgm", "input"),
        (["--atlas"], "big.json", "input"),
        (["--atlas"], "big.pgm", "piped.json"),
    ):
        other = "big.json" if options else "big.pgm"
        for before in (0, 1, 3):
            arguments = ["-f", "runs", *options, *[other] * before, name, *[other] * 3]
            os.link(source, "input")
            expected = check_within_limit(arguments, 2000, 4).answer
            os.remove("input")
            with pipe_from(source, "input"):
                answer = check_within_limit(arguments, 80, 4).answer
            os.remove("input")
            assert answer == expected and answer.code == 0, (arguments, answer)


def test_frames_that_crowd_each_other_out_are_printed():
    write_pgm("rows.pgm", repeated(b"\x80", 1 << 21, 8))
    assert check_against_one_core(["--grid", f"{1 << 21}x1", "rows.pgm"], 112, 4).code == 0


def test_a_slow_picture_is_not_planned_twice_after_a_file_that_does_not_fit():
    write_pgm("dot.pgm", [b"\xff"])
    write_pgm("rows.pgm", repeated(b"\x80", 1 << 21, 8))
    write_pgm("slow.pgm", repeated(b"\xff\x80", 32768, 1))

    # A long list is dealt out in batches.
    for dots in (0, 200):
        arguments = ["-b", "32768", "rows.pgm", *["dot.pgm"] * 6, "slow.pgm", *["dot.pgm"] * dots]
        one, four = check_within_limit(arguments, 32, 1), check_within_limit(arguments, 32, 4)
        assert one.answer.messages == ["sprite-trim: rows.pgm: there isn't enough memory for this picture"], one
        assert four.answer == one.answer and four.cpu_seconds < 1.7 * one.cpu_seconds, (one, four)


run_tests(globals())
