#!/usr/bin/env python3
"""Runs the built program with little memory, on pictures that need more."""
import json
import os
import struct
import subprocess
import tempfile
import zlib

DOT = b"P5 1 1 255\n\xff"


def run(*arguments, stdin=b"", memory="200M", stdout=subprocess.PIPE):
    """Returns the exit code, the output, and the command's own messages without the runtime's."""
    command, settings = [os.environ["PROGRAM"], *arguments], {**os.environ, "STET_MEMORY": memory}
    source = {"input" if isinstance(stdin, bytes) else "stdin": stdin}
    done = subprocess.run(command, env=settings, **source, stdout=stdout, stderr=subprocess.PIPE, timeout=120)
    messages = [line for line in done.stderr.decode().splitlines() if line.startswith("sprite-trim: ")]
    return done.returncode, (done.stdout or b"").decode().splitlines(), messages


def write(name, contents, zeros=0):
    """The zeros at the end take no room on the disk."""
    with open(name, "wb") as file:
        file.write(contents)
        file.truncate(len(contents) + zeros)


def black_png(side, depth):
    def chunk(name, body):
        return struct.pack(">I", len(body)) + name + body + struct.pack(">I", zlib.crc32(name + body))

    packer, row = zlib.compressobj(1), bytes(1 + side * depth // 8)
    pixels = b"".join(packer.compress(row) for _ in range(side)) + packer.flush()
    header = struct.pack(">IIBBBBB", side, side, depth, 0, 0, 0, 0)
    return b"\x89PNG\r\n\x1a\n" + chunk(b"IHDR", header) + chunk(b"IDAT", pixels) + chunk(b"IEND", b"")


def check_only_refused(large, names, form, stdin=b""):
    """The `large` pictures are reported, and the rest come out as if those hadn't been named."""
    code, expected, _ = run("-f", form, *(name for name in names if name not in large), stdin=stdin)
    assert code == 0
    messages = [f"sprite-trim: {name}: there isn't enough memory for this picture" for name in names if name in large]
    answer = run("-f", form, *names, stdin=stdin)
    assert answer == (1, expected, messages), (large, answer[0], answer[2])


# Each core needs some memory of its own.
os.sched_setaffinity(0, sorted(os.sched_getaffinity(0))[:4])
with tempfile.TemporaryDirectory(dir=".") as folder:
    os.chdir(folder)
    write("dot", DOT)
    write("sprite", black_png(1024, 8))

    # Each is named for what it needs too much memory for. The first is damaged too.
    write("file", DOT, zeros=1 << 40)
    write("masks", b"P5 1048576 1048576 255\n", zeros=1 << 40)
    write("inflating", black_png(16384, 8))
    write("pixels", black_png(16384, 1))
    write("planning", b"P5 16777216 1 255\n" + b"\x80" * (1 << 24))
    write("output", b"P5 4096 4096 255\n" + b"\0\x80" * (1 << 23))
    for name in ("file", "masks", "inflating", "pixels", "planning", "output"):
        form = "runs" if name == "output" else "text"
        check_only_refused([name], ["dot", name, "dot"], form)

        # A long list is dealt out in batches. Standard input can't be read a second time.
        check_only_refused([name], ["dot", name, "dot", "-", name, *["dot"] * 200], form, stdin=DOT)

    # A margin takes half as much again as the masks, but none is made for a margin of 0.
    write("margin", b"P5 24576 24576 255\n", zeros=24576**2)
    assert run("--margin=0", "margin")[0] == 0
    check_only_refused(["margin"], ["--margin=1", "dot", "margin", "dot"], "text")

    # Small pictures get their turn, though large ones keep filling the memory on the other cores.
    check_only_refused(["inflating"], ["inflating", *["sprite"] * 30] * 20, "json")

    # Nor does output that's waiting its turn take the memory, though there's a gigabyte in all.
    write("stripes", b"P5 256 256 255\n" + b"\0\x80" * (1 << 15))
    answer = run("-f", "runs", *["stripes"] * 1280, memory="16M", stdout=subprocess.DEVNULL)
    assert answer == (0, [], []), answer

    # A sheet is left out whole, whether it's too large itself, or its frames are too many or too hard.
    write("frames", b"P5 4096 4096 255\n", zeros=1 << 24)
    for name in ("masks", "frames"):
        check_only_refused([name], ["--grid=1x1", "dot", name, "dot"], "text")
        check_only_refused([name], ["--grid=1x1", name, name, *["dot"] * 200], "json")
    for name, width in (("dot", 1), ("masks", 1), ("planning", 1 << 24)):
        frames = {str(index): {"frame": dict(x=0, y=0, w=w, h=1)} for index, w in enumerate([1] * 99 + [width])}
        write(f"{name}.json", json.dumps({"frames": frames, "meta": {"image": name}}).encode())
    _, expected, _ = run("--atlas", "dot.json", "dot.json")
    for name, message in (
        ("masks.json", "masks: there isn't enough memory for this picture"),
        ("planning.json", "planning: there isn't enough memory for this picture"),
        ("/dev/zero", "there isn't enough memory for this description"),
    ):
        answer = run("--atlas", "dot.json", name, "dot.json")
        assert answer == (1, expected, [f"sprite-trim: {name}: {message}"]), (answer[0], answer[2])

    # A video that's named as a description isn't read.
    code, lines, [message] = run("--atlas", "dot.json", "file", "dot.json")
    assert (code, lines) == (1, expected) and message.startswith("sprite-trim: file: ") and "large" in message, message

    # Something that isn't a picture is refused from its first bytes, however it arrives.
    write("movie", b"RIFF", zeros=1 << 40)
    for name in ("/dev/zero", "/dev/stdin", "-", "movie"):
        with open("movie", "rb") as movie, subprocess.Popen(["yes"], stdout=subprocess.PIPE) as endless:
            answers = [run(name, stdin=stdin) for stdin in (movie, endless.stdout)]
        assert answers == [(1, [], [f"sprite-trim: {name}: not a PNG or a binary PGM"])] * 2, answers

    # A picture is still read to its end, in each of those ways.
    far_dot = b"P5 1000 1000 255\n" + bytes(999_999) + b"\xff"
    write("far_dot", far_dot)
    for name in ("/dev/stdin", "-"):
        with open("far_dot", "rb") as file:
            for stdin in (file, far_dot):
                code, lines, _ = run(name, stdin=stdin)
                assert (code, lines[1]) == (0, "  solid 1x1 at 999,999")
    os.chdir("..")
