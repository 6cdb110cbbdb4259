#!/usr/bin/env python3
"""Runs the built program, whose scan is real vector code, and checks its output against the pixels."""
import functools
import itertools
import math
import operator
import os
import pathlib
import random
import zlib

from support.files import pgm, png, write
from support.program import run
from support.runner import run_tests

PROJECT = pathlib.Path(__file__).resolve().parent.parent
OPACITIES = ["clear"] + ["translucent"] * 254 + ["solid"]
EDGE_BYTES = [0, 0, 1, 127, 128, 254, 255, 255]


def predict(kind, left, above, corner):
    nearest = min(left, above, corner, key=lambda each: abs(left + above - corner - each))
    return [0, left, above, (left + above) // 2, nearest][kind]


def rgba_png(rows, filtered=False):
    stored = bytearray()
    for above, row in zip([bytes(len(rows[0])), *rows], rows):
        line = bytearray(1 + 4 * len(row))
        line[0] = kind = random.randrange(5) if filtered else 0
        neighbors = zip(b"\0" + row, above, b"\0" + above)
        line[4::4] = [(a - predict(kind, *near)) % 256 for a, near in zip(row, neighbors)] if kind else row
        stored += line
    return png(len(rows[0]), len(rows), 8, 6, zlib.compress(stored, 1))


def disc(side):
    """A solid disc with a translucent rim."""
    rows = []
    for y in range(side):
        outer, inner = (int(math.sqrt(max(0, (side * r) ** 2 - (y - side / 2) ** 2))) for r in (0.49, 0.47))
        half = bytes(side // 2 - outer) + b"\x80" * (outer - inner) + b"\xff" * inner
        rows.append(half + half[::-1])
    return rows


def noise(width, height):
    return [bytes(random.choices(EDGE_BYTES, k=width)) for _ in range(height)]


def saw(steps):
    """A staircase with a tooth on each step, whose blocks nest as deeply as any picture's can."""
    teeth = [(b"\xff" * (2 * y) + b"\0\xff").ljust(2 * steps, b"\0") for y in range(steps)]
    return [*teeth, b"\xff" * (2 * steps), b"\x80" + b"\xff" * (2 * steps - 1)]


def character():
    """A 256 by 256 figure of solid limbs, each a line with round ends and a soft edge."""
    limbs = [(128, 49, 128, 51, 26), (128, 97, 128, 143, 30)]
    for sign in (-1, 1):
        limbs.append((128, 148, 128 + sign * random.randint(13, 50), 225, 14))
        limbs.append((128, 92, 128 + sign * random.randint(51, 90), random.randint(38, 166), 10))

    def depth(x, y, x0, y0, x1, y1, radius):
        dx, dy = x1 - x0, y1 - y0
        along = min(max(((x - x0) * dx + (y - y0) * dy) / (dx * dx + dy * dy), 0), 1)
        return radius + 0.5 - math.hypot(x - x0 - along * dx, y - y0 - along * dy)

    def alpha(x, y):
        return round(255 * min(max(0, *(depth(x, y, *limb) for limb in limbs)), 1))

    return [bytes(alpha(x, y) for x in range(256)) for y in range(256)]


def with_margin(rows, margin):
    """Makes the clear pixels within `margin` of a visible one translucent. Rows are worked on as numbers."""
    width, across = len(rows[0]), []
    for row in rows:
        visible = int(row.translate(b"0" + b"1" * 255), 2) << margin
        across.append(functools.reduce(operator.or_, (visible >> shift for shift in range(2 * margin + 1))))
    padded = []
    for y, row in enumerate(rows):
        near = functools.reduce(operator.or_, across[max(y - margin, 0) : y + margin + 1]) % (1 << width)
        faint = f"{near:0{width}b}".encode().translate(bytes.maketrans(b"01", b"\0\1"))
        solid = row.translate(bytes(255) + b"\xff")
        padded.append((int.from_bytes(faint, "big") | int.from_bytes(solid, "big")).to_bytes(width, "big"))
    return padded


def check_runs(rows, encode=pgm):
    expected = [f"-: {len(rows[0])}x{len(rows)}"]
    for y, row in enumerate(rows):
        groups = itertools.groupby(OPACITIES[alpha] for alpha in row)
        expected.append(f"  row {y}: " + ", ".join(f"{len(list(run))} {name}" for name, run in groups))
    assert run("--format", "runs", "-", stdin=encode(rows)).lines() == expected


def check_cover(rows, budget, encode, margin=0):
    """Returns how many pixels are solid, blended and saved."""
    options = ["--budget", str(budget), *(["--margin", str(margin)] if margin else [])]
    [answer] = run("--format", "json", *options, "-", stdin=encode(rows)).json_lines()
    rows = with_margin(rows, margin) if margin else rows
    assert len(answer["rectangles"]) <= budget
    undrawn = [bytearray(row) for row in rows]
    drawn = [bytearray(len(row)) for row in rows]
    pixels = {"solid": 0, "blended": 0}
    for box in answer["rectangles"]:
        assert box["x"] >= 0 and box["y"] >= 0 and box["width"] > 0 and box["height"] > 0
        columns, opaque = slice(box["x"], box["x"] + box["width"]), b"\xff" * box["width"]
        for y in range(box["y"], box["y"] + box["height"]):
            assert drawn[y][columns] == bytes(box["width"]), "drawn twice, or outside the picture"
            assert not box["solid"] or rows[y][columns] == opaque, "wrongly marked solid"
            drawn[y][columns], undrawn[y][columns] = opaque, bytes(box["width"])
        pixels["solid" if box["solid"] else "blended"] += box["width"] * box["height"]
    assert all(row.count(0) == len(row) for row in undrawn), "a visible pixel isn't drawn"
    pixels["saved"] = sum(row.count(0) for row in drawn)
    assert answer["pixels"] == pixels
    return pixels


def test_runs_in_rows_of_every_width():
    for width in [*range(1, 132), 1000]:
        check_runs(noise(width, 5))
    check_runs(disc(300))


def test_runs_with_every_row_filter():
    # The last picture is decompressed in pieces, and the others at once.
    for rows in [*(noise(width, 12) for width in (1, 7, 8, 9, 63, 64, 65, 129)), disc(300), disc(600)]:
        check_runs(rows, lambda rows: rgba_png(rows, filtered=True))


def test_sample_sprites_get_their_recorded_rectangles():
    for line in (PROJECT / "test/sprites.expected").read_text().splitlines(keepends=True):
        name, budget, expected = line.split(" ")
        sprite = (PROJECT / "src/sprites" / name).read_bytes()
        for margin in ([], ["--margin", "0"]):
            done = run("--format", "json", "--budget", budget, *margin, "-", stdin=sprite)
            assert (done.answer.code, done.output.decode()) == (0, expected), name


def test_the_largest_texture_that_phones_take():
    pixels = check_cover(disc(16384), 16, pgm)
    assert pixels["saved"] > 0.15 * 16384**2 and pixels["solid"] > 0.5 * 16384**2


def test_large_pictures_and_the_worst_kinds_for_runs():
    check_cover(saw(8192), 8, pgm)
    check_cover(disc(4096), 8, rgba_png)
    check_cover(noise(1024, 1024), 64, rgba_png)
    check_cover(noise(1 << 18, 1), 8, pgm)
    check_cover(noise(1, 1 << 18), 8, pgm)
    check_cover([b"\x00\xff" * 128, b"\xff\x00" * 128] * 128, 1 << 62, pgm)


def test_just_the_margin_is_drawn_with_budget_to_spare():
    for margin in range(1, 65):
        rows = [bytearray(3 * margin + 100) for _ in range(2 * margin + 9)]
        for x in (0, -1, *random.choices(range(len(rows[0])), k=2)):
            random.choice(rows)[x] = random.choice([1, 255])
        saved = sum(row.count(0) for row in with_margin(rows, margin))
        assert check_cover(rows, 1000, pgm, margin)["saved"] == saved


def test_margins_on_large_pictures():
    check_cover(disc(16384), 16, pgm, margin=64)
    check_cover(noise(1024, 1024), 64, rgba_png, margin=1)
    check_cover(noise(1 << 18, 1), 8, pgm, margin=1)
    check_cover(noise(1, 1 << 18), 8, pgm, margin=1)


def test_characters_that_save_72_percent_still_save_70_with_a_margin_of_1():
    characters = [character() for _ in range(8)]
    for margin, least in ((0, 0.72), (1, 0.70)):
        share = sum(check_cover(rows, 8, rgba_png, margin)["saved"] for rows in characters) / (8 * 256**2)
        assert share >= least, (margin, share)


def test_the_sprites_of_a_whole_game_on_all_cores():
    names = [f"{index}.png" for index in range(2000)]
    sprites = [rgba_png(disc(side)) for side in (32, 64, 128, 256)]
    for index, name in enumerate(names):
        write(name, sprites[index % 4])
    answers = run("--format", "json", *names).json_lines()
    assert [answer.pop("file") for answer in answers] == names
    assert answers == answers[:4] * 500 and [answer["width"] for answer in answers[:4]] == [32, 64, 128, 256]


random.seed(1)
run_tests(globals())
