#!/usr/bin/env python3
"""Runs the built program, whose scan is real vector code, and checks its output against the pixels."""
import functools
import itertools
import json
import math
import operator
import os
import pathlib
import random
import struct
import subprocess
import zlib

OPACITIES = ["clear"] + ["translucent"] * 254 + ["solid"]
EDGE_BYTES = [0, 0, 1, 127, 128, 254, 255, 255]


def run(*arguments, stdin=b""):
    command = [os.environ["PROGRAM"], *arguments]
    return subprocess.run(command, input=stdin, stdout=subprocess.PIPE, check=True).stdout.decode()


def pgm(rows):
    return b"P5 %d %d 255\n" % (len(rows[0]), len(rows)) + b"".join(rows)


def predict(kind, left, above, corner):
    nearest = min(left, above, corner, key=lambda each: abs(left + above - corner - each))
    return [0, left, above, (left + above) // 2, nearest][kind]


def png(rows, filtered=False):
    def chunk(name, body):
        return struct.pack(">I", len(body)) + name + body + struct.pack(">I", zlib.crc32(name + body))

    stored = bytearray()
    for above, row in zip([bytes(len(rows[0])), *rows], rows):
        line = bytearray(1 + 4 * len(row))
        line[0] = kind = random.randrange(5) if filtered else 0
        neighbors = zip(b"\0" + row, above, b"\0" + above)
        line[4::4] = [(a - predict(kind, *near)) % 256 for a, near in zip(row, neighbors)] if kind else row
        stored += line
    header = struct.pack(">IIBBBBB", len(rows[0]), len(rows), 8, 6, 0, 0, 0)
    chunks = [chunk(b"IHDR", header), chunk(b"IDAT", zlib.compress(stored, 1)), chunk(b"IEND", b"")]
    return b"\x89PNG\r\n\x1a\n" + b"".join(chunks)


def disc(side):
    """A solid disc with a translucent rim."""
    rows = []
    for y in range(side):
        outer, inner = (int(math.sqrt(max(0, (side * r) ** 2 - (y - side / 2) ** 2))) for r in (0.49, 0.47))
        half = bytes(side // 2 - outer) + b"\x80" * (outer - inner) + b"\xff" * inner
        rows.append(half + half[::-1])
    return rows


def noise(width, height):
    return [bytes(random.choices(EDGE_BYTES, k=width)) for _ in range(height)]


def saw(steps):
    """A staircase with a tooth on each step, whose blocks nest as deeply as any picture's can."""
    teeth = [(b"\xff" * (2 * y) + b"\0\xff").ljust(2 * steps, b"\0") for y in range(steps)]
    return [*teeth, b"\xff" * (2 * steps), b"\x80" + b"\xff" * (2 * steps - 1)]


def character():
    """A 256 by 256 figure of solid limbs, each a line with round ends and a soft edge."""
    limbs = [(128, 49, 128, 51, 26), (128, 97, 128, 143, 30)]
    for sign in (-1, 1):
        limbs.append((128, 148, 128 + sign * random.randint(13, 50), 225, 14))
        limbs.append((128, 92, 128 + sign * random.randint(51, 90), random.randint(38, 166), 10))

    def depth(x, y, x0, y0, x1, y1, radius):
        dx, dy = x1 - x0, y1 - y0
        along = min(max(((x - x0) * dx + (y - y0) * dy) / (dx * dx + dy * dy), 0), 1)
        return radius + 0.5 - math.hypot(x - x0 - along * dx, y - y0 - along * dy)

    def alpha(x, y):
        return round(255 * min(max(0, *(depth(x, y, *limb) for limb in limbs)), 1))

    return [bytes(alpha(x, y) for x in range(256)) for y in range(256)]


def with_margin(rows, margin):
    """Makes the clear pixels within `margin` of a visible one translucent. Rows are worked on as numbers."""
    width, across = len(rows[0]), []
    for row in rows:
        visible = int(row.translate(b"0" + b"1" * 255), 2) << margin
        across.append(functools.reduce(operator.or_, (visible >> shift for shift in range(2 * margin + 1))))
    padded = []
    for y, row in enumerate(rows):
        near = functools.reduce(operator.or_, across[max(y - margin, 0) : y + margin + 1]) % (1 << width)
        faint = f"{near:0{width}b}".encode().translate(bytes.maketrans(b"01", b"\0\1"))
        solid = row.translate(bytes(255) + b"\xff")
        padded.append((int.from_bytes(faint, "big") | int.from_bytes(solid, "big")).to_bytes(width, "big"))
    return padded


def check_runs(rows, encode=pgm):
    expected = [f"-: {len(rows[0])}x{len(rows)}"]
    for y, row in enumerate(rows):
        groups = itertools.groupby(OPACITIES[alpha] for alpha in row)
        expected.append(f"  row {y}: " + ", ".join(f"{len(list(run))} {name}" for name, run in groups))
    assert run("--format", "runs", "-", stdin=encode(rows)).splitlines() == expected


def check_cover(rows, budget, encode, margin=0):
    """Returns how many pixels are solid, blended and saved."""
    options = ["--budget", str(budget), *(["--margin", str(margin)] if margin else [])]
    answer = json.loads(run("--format", "json", *options, "-", stdin=encode(rows)))
    rows = with_margin(rows, margin) if margin else rows
    assert len(answer["rectangles"]) <= budget
    undrawn = [bytearray(row) for row in rows]
    drawn = [bytearray(len(row)) for row in rows]
    pixels = {"solid": 0, "blended": 0}
    for box in answer["rectangles"]:
        assert box["x"] >= 0 and box["y"] >= 0 and box["width"] > 0 and box["height"] > 0
        columns, opaque = slice(box["x"], box["x"] + box["width"]), b"\xff" * box["width"]
        for y in range(box["y"], box["y"] + box["height"]):
            assert drawn[y][columns] == bytes(box["width"]), "drawn twice, or outside the picture"
            assert not box["solid"] or rows[y][columns] == opaque, "wrongly marked solid"
            drawn[y][columns], undrawn[y][columns] = opaque, bytes(box["width"])
        pixels["solid" if box["solid"] else "blended"] += box["width"] * box["height"]
    assert all(row.count(0) == len(row) for row in undrawn), "a visible pixel isn't drawn"
    pixels["saved"] = sum(row.count(0) for row in drawn)
    assert answer["pixels"] == pixels
    return pixels


random.seed(1)
for width in [*range(1, 132), 1000]:
    check_runs(noise(width, 5))
check_runs(disc(300))

# Every row filter, in a picture that's decompressed at once and in one that's decompressed in pieces.
for rows in [*(noise(width, 12) for width in (1, 7, 8, 9, 63, 64, 65, 129)), disc(300), disc(600)]:
    check_runs(rows, lambda rows: png(rows, filtered=True))

# The rectangles that the program chose before it was tuned.
project = pathlib.Path(__file__).resolve().parent.parent
for line in (project / "test/sprites.expected").read_text().splitlines():
    name, budget, expected = line.split(" ")
    sprite = (project / "src/sprites" / name).read_bytes()
    assert run("--format", "json", "--budget", budget, "-", stdin=sprite) == expected + "\n", name
    assert run("--format", "json", "--budget", budget, "--margin", "0", "-", stdin=sprite) == expected + "\n", name

# The largest texture that phones take, and then the worst kinds of picture for runs.
pixels = check_cover(disc(16384), 16, pgm)
assert pixels["saved"] > 0.15 * 16384**2 and pixels["solid"] > 0.5 * 16384**2
check_cover(saw(8192), 8, pgm)
check_cover(disc(4096), 8, png)
check_cover(noise(1024, 1024), 64, png)
check_cover(noise(1 << 18, 1), 8, pgm)
check_cover(noise(1, 1 << 18), 8, pgm)
check_cover([b"\x00\xff" * 128, b"\xff\x00" * 128] * 128, 1 << 62, pgm)

# With budget to spare, just the margin is drawn.
for margin in range(1, 65):
    rows = [bytearray(3 * margin + 100) for _ in range(2 * margin + 9)]
    for x in (0, -1, *random.choices(range(len(rows[0])), k=2)):
        random.choice(rows)[x] = random.choice([1, 255])
    saved = sum(row.count(0) for row in with_margin(rows, margin))
    assert check_cover(rows, 1000, pgm, margin)["saved"] == saved

check_cover(disc(16384), 16, pgm, margin=64)
check_cover(noise(1024, 1024), 64, png, margin=1)
check_cover(noise(1 << 18, 1), 8, pgm, margin=1)
check_cover(noise(1, 1 << 18), 8, pgm, margin=1)

# Characters that save 72% of their area still save 70% with a margin of 1.
characters = [character() for _ in range(8)]
shares = [sum(check_cover(rows, 8, png, margin)["saved"] for rows in characters) / (8 * 256**2) for margin in (0, 1)]
assert shares[0] >= 0.72 and shares[1] >= 0.70, shares

# A whole game's sprites, on all cores.
names = [f"{index}.png" for index in range(2000)]
sprites = [png(disc(side)) for side in (32, 64, 128, 256)]
for index, name in enumerate(names):
    with open(name, "wb") as file:
        file.write(sprites[index % 4])
answers = [json.loads(line) for line in run("--format", "json", *names).splitlines()]
assert [answer.pop("file") for answer in answers] == names
assert answers == answers[:4] * 500 and [answer["width"] for answer in answers[:4]] == [32, 64, 128, 256]
