#!/usr/bin/env python3
"""Runs the built program with little memory, on files that need more even when they're named alone."""
import functools
import os
import subprocess
import zlib

from support.files import frame, pgm, png, repeated, write, write_atlas, write_clear_pgm, write_pgm
from support.program import run
from support.runner import run_tests

MEGABYTES = 200
DOT = pgm([b"\xff"])


@functools.cache
def black_png(side, depth):
    packer, row = zlib.compressobj(1), bytes(1 + side * depth // 8)
    return png(side, side, depth, 0, b"".join(packer.compress(row) for _ in range(side)) + packer.flush())


def check_refusals(done, output, reasons):
    messages = [f"sprite-trim: {reason}" for reason in reasons]
    assert (done.answer.code, done.output, done.answer.messages) == (1, output, messages), (reasons, done)


def check_only_refused(large, names, form, stdin=b""):
    """The `large` picture is reported, and the rest come out as if it hadn't been named."""
    rest = run("-f", form, *(name for name in names if name != large), stdin=stdin, megabytes=MEGABYTES)
    assert rest.answer.code == 0, rest
    reasons = [f"{large}: there isn't enough memory for this picture"] * names.count(large)
    check_refusals(run("-f", form, *names, stdin=stdin, megabytes=MEGABYTES), rest.output, reasons)


def test_a_picture_that_runs_out_at_any_stage_does_not_stop_the_others():
    write("dot", DOT)

    # Each is named for what it needs too much memory for. The first is damaged too.
    write("file", DOT, zeros=1 << 40)
    write_clear_pgm("masks", 1 << 20)
    write("inflating", black_png(16384, 8))
    write("pixels", black_png(16384, 1))
    write_pgm("planning", repeated(b"\x80", 1 << 24, 1))
    write_pgm("output", repeated(b"\0\x80", 4096, 4096))
    for name in ("file", "masks", "inflating", "pixels", "planning", "output"):
        form = "runs" if name == "output" else "text"
        check_only_refused(name, ["dot", name, "dot"], form)

        # A long list is dealt out in batches. Standard input can't be read a second time.
        check_only_refused(name, ["dot", name, "dot", "-", name, *["dot"] * 200], form, stdin=DOT)


def test_a_margin_takes_more_memory_unless_it_is_0():
    write("dot", DOT)
    write_clear_pgm("margin", 24576)
    assert run("--margin=0", "margin", megabytes=MEGABYTES).answer.code == 0
    check_only_refused("margin", ["--margin=1", "dot", "margin", "dot"], "text")


def test_small_pictures_get_their_turn_while_large_ones_keep_filling_the_memory():
    write("inflating", black_png(16384, 8))
    write("sprite", black_png(1024, 8))
    check_only_refused("inflating", ["inflating", *["sprite"] * 30] * 20, "json")


def test_a_gigabyte_of_output_does_not_pile_up():
    write_pgm("stripes", repeated(b"\0\x80", 256, 256))
    answer = run("-f", "runs", *["stripes"] * 1280, megabytes=16, keep_output=False).answer
    assert (answer.code, answer.messages) == (0, []), answer


def test_a_grid_is_left_out_whole_if_it_is_too_large_or_has_too_many_frames():
    write("dot", DOT)
    for name, side in (("masks", 1 << 20), ("frames", 4096)):
        write_clear_pgm(name, side)
        check_only_refused(name, ["--grid=1x1", "dot", name, "dot"], "text")
        check_only_refused(name, ["--grid=1x1", name, name, *["dot"] * 200], "json")


def test_an_atlas_is_left_out_whole_if_its_picture_a_frame_or_its_description_is_too_large():
    write("dot", DOT)
    write_clear_pgm("masks", 1 << 20)
    write_pgm("planning", repeated(b"\x80", 1 << 24, 1))
    for name, width in (("dot", 1), ("masks", 1), ("planning", 1 << 24)):
        write_atlas(f"{name}.json", name, {index: frame(0, 0, w, 1) for index, w in enumerate([1] * 99 + [width])})
    expected = run("--atlas", "dot.json", "dot.json", megabytes=MEGABYTES).output
    for name, reason in (
        ("masks.json", "masks: there isn't enough memory for this picture"),
        ("planning.json", "planning: there isn't enough memory for this picture"),
        ("/dev/zero", "there isn't enough memory for this description"),
    ):
        done = run("--atlas", "dot.json", name, "dot.json", megabytes=MEGABYTES)
        check_refusals(done, expected, [f"{name}: {reason}"])

    # A video that's named as a description isn't read.
    write("file", DOT, zeros=1 << 40)
    done = run("--atlas", "dot.json", "file", "dot.json", megabytes=MEGABYTES)
    [message] = done.answer.messages
    assert (done.answer.code, done.output) == (1, expected), done
    assert message.startswith("sprite-trim: file: ") and "large" in message, message


def test_what_is_not_a_picture_is_refused_from_its_first_bytes_however_it_arrives():
    write("movie", b"RIFF", zeros=1 << 40)
    for name in ("/dev/zero", "/dev/stdin", "-", "movie"):
        with open("movie", "rb") as movie, subprocess.Popen(["yes"], stdout=subprocess.PIPE) as endless:
            for stdin in (movie, endless.stdout):
                check_refusals(run(name, stdin=stdin, megabytes=MEGABYTES), b"", [f"{name}: not a PNG or a binary PGM"])


def test_a_picture_is_read_to_its_end_however_it_arrives():
    far_dot = pgm([bytes(1000)] * 999 + [bytes(999) + b"\xff"])
    write("far_dot", far_dot)
    for name in ("/dev/stdin", "-"):
        with open("far_dot", "rb") as file:
            for stdin in (file, far_dot):
                assert run(name, stdin=stdin, megabytes=MEGABYTES).lines()[1] == "  solid 1x1 at 999,999"


# Each core needs some memory of its own.
os.sched_setaffinity(0, sorted(os.sched_getaffinity(0))[:4])
run_tests(globals())
