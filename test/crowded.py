#!/usr/bin/env python3
"""Runs the built program on lists of files that fit in memory one at a time, but not all at once."""
import json
import os
import subprocess
import tempfile

from limited import run, run_against_one_core, write_discs, write_pgm

with tempfile.TemporaryDirectory(dir=".") as folder:
    os.chdir(folder)

    # More memory never means more refusals.
    write_pgm("dot.pgm", 1, 1, b"\xff")
    write_pgm("stripes.pgm", 400, 400, b"\0\x80")
    arguments = ["--grid", "1x1", "-f", "json", "dot.pgm", *["stripes.pgm"] * 3, "dot.pgm"]
    expected = run(arguments, 2000, 4).answer
    assert expected.code == 0
    for megabytes in (80, 96, 128, 160) * 3:
        answer = run(arguments, megabytes, 4).answer
        assert answer == expected, (megabytes, answer)

    # Nor do more cores, and they don't stall.
    write_discs("big.pgm", 4096, 4096)
    write_discs("small.pgm", 4096, 3072)
    sheets = ["big.pgm", *["small.pgm"] * 3] * 10
    for arguments, megabytes in ((["-f", "runs", *sheets], 96), (["--grid", "16x16", "-f", "json", *sheets[:8]], 128)):
        answer = run_against_one_core(arguments, megabytes, 4)
        assert (answer.code, answer.messages) == (0, []), answer

    # A pipe among crowded files is read once, whether it holds a picture or a description.
    frames = {"all": {"frame": dict(x=0, y=0, w=4096, h=4096)}}
    for name, image in (("big.json", "big.pgm"), ("piped.json", "input")):
        with open(name, "w") as file:
            json.dump({"frames": frames, "meta": {"image": image}}, file)
    for options, source, name in (([], "big.pgm", "input"), (["--atlas"], "big.json", "input"), (["--atlas"], "big.pgm", "piped.json")):
        other = "big.json" if options else "big.pgm"
        for before in (0, 1, 3):
            arguments = ["-f", "runs", *options, *[other] * before, name, *[other] * 3]
            os.link(source, "input")
            expected = run(arguments, 2000, 4).answer
            os.remove("input")
            os.mkfifo("input")
            with subprocess.Popen(["timeout", "120", "cp", source, "input"]):
                answer = run(arguments, 80, 4).answer
            os.remove("input")
            assert answer == expected and answer.code == 0, (arguments, answer)

    # A sheet's frames can crowd each other out too.
    write_pgm("rows.pgm", 1 << 21, 8, b"\x80")
    assert run_against_one_core(["--grid", f"{1 << 21}x1", "rows.pgm"], 112, 4).code == 0

    # A slow picture isn't planned twice because a file before it didn't fit, even in a long list's batch.
    write_pgm("slow.pgm", 32768, 1, b"\xff\x80")
    for dots in (0, 200):
        arguments = ["-b", "32768", "rows.pgm", *["dot.pgm"] * 6, "slow.pgm", *["dot.pgm"] * dots]
        one, four = run(arguments, 32, 1), run(arguments, 32, 4)
        assert one.answer.messages == ["sprite-trim: rows.pgm: there isn't enough memory for this picture\n"], one
        assert four.answer == one.answer and four.cpu_seconds < 1.7 * one.cpu_seconds, (one, four)
    os.chdir("..")
