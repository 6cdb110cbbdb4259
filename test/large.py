#!/usr/bin/env python3
"""Runs the built program, whose scan is real vector code, and checks its output against the pixels."""
import itertools
import json
import math
import os
import pathlib
import random
import struct
import subprocess
import zlib

OPACITIES = ["clear"] + ["translucent"] * 254 + ["solid"]
EDGE_BYTES = [0, 0, 1, 127, 128, 254, 255, 255]


def run(*arguments, stdin=b""):
    command = [os.environ["PROGRAM"], *arguments]
    return subprocess.run(command, input=stdin, stdout=subprocess.PIPE, check=True).stdout.decode()


def pgm(rows):
    return b"P5 %d %d 255\n" % (len(rows[0]), len(rows)) + b"".join(rows)


def predict(kind, left, above, corner):
    nearest = min(left, above, corner, key=lambda each: abs(left + above - corner - each))
    return [0, left, above, (left + above) // 2, nearest][kind]


def png(rows, filtered=False):
    def chunk(name, body):
        return struct.pack(">I", len(body)) + name + body + struct.pack(">I", zlib.crc32(name + body))

    stored = bytearray()
    for above, row in zip([bytes(len(rows[0])), *rows], rows):
        line = bytearray(1 + 4 * len(row))
        line[0] = kind = random.randrange(5) if filtered else 0
        neighbors = zip(b"\0" + row, above, b"\0" + above)
        line[4::4] = [(a - predict(kind, *near)) % 256 for a, near in zip(row, neighbors)] if kind else row
        stored += line
    header = struct.pack(">IIBBBBB", len(rows[0]), len(rows), 8, 6, 0, 0, 0)
    chunks = [chunk(b"IHDR", header), chunk(b"IDAT", zlib.compress(stored, 1)), chunk(b"IEND", b"")]
    return b"\x89PNG\r\n\x1a\n" + b"".join(chunks)


def disc(side):
    """A solid disc with a translucent rim."""
    rows = []
    for y in range(side):
        outer, inner = (int(math.sqrt(max(0, (side * r) ** 2 - (y - side / 2) ** 2))) for r in (0.49, 0.47))
        half = bytes(side // 2 - outer) + b"\x80" * (outer - inner) + b"\xff" * inner
        rows.append(half + half[::-1])
    return rows


def noise(width, height):
    return [bytes(random.choices(EDGE_BYTES, k=width)) for _ in range(height)]


def saw(steps):
    """A staircase with a tooth on each step, whose blocks nest as deeply as any picture's can."""
    teeth = [(b"\xff" * (2 * y) + b"\0\xff").ljust(2 * steps, b"\0") for y in range(steps)]
    return [*teeth, b"\xff" * (2 * steps), b"\x80" + b"\xff" * (2 * steps - 1)]


def check_runs(rows, encode=pgm):
    expected = [f"-: {len(rows[0])}x{len(rows)}"]
    for y, row in enumerate(rows):
        groups = itertools.groupby(OPACITIES[alpha] for alpha in row)
        expected.append(f"  row {y}: " + ", ".join(f"{len(list(run))} {name}" for name, run in groups))
    assert run("--format", "runs", "-", stdin=encode(rows)).splitlines() == expected


def check_cover(rows, budget, encode):
    """Returns how many pixels are solid, blended and saved."""
    answer = json.loads(run("--format", "json", "--budget", str(budget), "-", stdin=encode(rows)))
    assert len(answer["rectangles"]) <= budget
    undrawn = [bytearray(row) for row in rows]
    drawn = [bytearray(len(row)) for row in rows]
    pixels = {"solid": 0, "blended": 0}
    for box in answer["rectangles"]:
        assert box["x"] >= 0 and box["y"] >= 0 and box["width"] > 0 and box["height"] > 0
        columns, opaque = slice(box["x"], box["x"] + box["width"]), b"\xff" * box["width"]
        for y in range(box["y"], box["y"] + box["height"]):
            assert drawn[y][columns] == bytes(box["width"]), "drawn twice, or outside the picture"
            assert not box["solid"] or rows[y][columns] == opaque, "wrongly marked solid"
            drawn[y][columns], undrawn[y][columns] = opaque, bytes(box["width"])
        pixels["solid" if box["solid"] else "blended"] += box["width"] * box["height"]
    assert all(row.count(0) == len(row) for row in undrawn), "a visible pixel isn't drawn"
    pixels["saved"] = sum(row.count(0) for row in drawn)
    assert answer["pixels"] == pixels
    return pixels


random.seed(1)
for width in [*range(1, 132), 1000]:
    check_runs(noise(width, 5))
check_runs(disc(300))

# Every row filter, in a picture that's decompressed at once and in one that's decompressed in pieces.
for rows in [*(noise(width, 12) for width in (1, 7, 8, 9, 63, 64, 65, 129)), disc(300), disc(600)]:
    check_runs(rows, lambda rows: png(rows, filtered=True))

# The rectangles that the program chose before it was tuned.
project = pathlib.Path(__file__).resolve().parent.parent
for line in (project / "test/sprites.expected").read_text().splitlines():
    name, budget, expected = line.split(" ")
    sprite = (project / "src/sprites" / name).read_bytes()
    assert run("--format", "json", "--budget", budget, "-", stdin=sprite) == expected + "\n", name

# The largest texture that phones take, and then the worst kinds of picture for runs.
pixels = check_cover(disc(16384), 16, pgm)
assert pixels["saved"] > 0.15 * 16384**2 and pixels["solid"] > 0.5 * 16384**2
check_cover(saw(8192), 8, pgm)
check_cover(disc(4096), 8, png)
check_cover(noise(1024, 1024), 64, png)
check_cover(noise(1 << 18, 1), 8, pgm)
check_cover(noise(1, 1 << 18), 8, pgm)
check_cover([b"\x00\xff" * 128, b"\xff\x00" * 128] * 128, 1 << 62, pgm)

# A whole game's sprites, on all cores.
names = [f"{index}.png" for index in range(2000)]
sprites = [png(disc(side)) for side in (32, 64, 128, 256)]
for index, name in enumerate(names):
    with open(name, "wb") as file:
        file.write(sprites[index % 4])
answers = [json.loads(line) for line in run("--format", "json", *names).splitlines()]
assert [answer.pop("file") for answer in answers] == names
assert answers == answers[:4] * 500 and [answer["width"] for answer in answers[:4]] == [32, 64, 128, 256]
