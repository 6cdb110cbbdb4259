#!/usr/bin/env python3
"""Runs the built program on sheets, and compares each frame with the same pixels in a file of their own."""
import os
import random

from support.files import frame, pipe_from, write_atlas, write_pgm
from support.program import run
from support.runner import run_tests


def patchwork(width, height):
    rows = [bytearray(width) for _ in range(height)]
    for _ in range(width * height // 200 + 3):
        x, y, alpha = random.randrange(width), random.randrange(height), random.choice([0, 0, 1, 254, 255, 255])
        paint = bytes([alpha]) * min(random.randint(1, 40), width - x)
        for row in rows[y : y + random.randint(1, 40)]:
            row[x : x + len(paint)] = paint
    return rows


def cut(rows, box):
    return [row[box["x"] : box["x"] + box["width"]] for row in rows[box["y"] : box["y"] + box["height"]]]


def turned_upright(rows):
    """Turns a quarter counterclockwise, so that the right column becomes the top row."""
    return [bytes(column) for column in zip(*rows)][::-1]


def visible_pixels(rows, left, top):
    return [(left + x, top + y, alpha) for y, row in enumerate(rows) for x, alpha in enumerate(row) if alpha]


def check_like_pictures(rows, answers, options):
    names = [f"{index}.pgm" for index in range(len(answers))]
    for name, answer in zip(names, answers):
        write_pgm(name, cut(rows, answer))
    for answer, alone in zip(answers, run("--format", "json", *options, *names).json_lines(), strict=True):
        moved = [{**box, "x": box["x"] + answer["x"], "y": box["y"] + answer["y"]} for box in alone["rectangles"]]
        assert [{key: box[key] for key in box if key != "draw"} for box in answer["rectangles"]] == moved
        assert answer["pixels"] == alone["pixels"]


def check_rebuilt(rows, answer, is_rotated, offset):
    upright = turned_upright if is_rotated else list
    drawn = []
    for box in answer["rectangles"]:
        piece, draw = upright(cut(rows, box)), box["draw"]
        assert (len(piece[0]), len(piece)) == (draw["width"], draw["height"])
        drawn += visible_pixels(piece, draw["x"], draw["y"])
    assert sorted(drawn) == sorted(visible_pixels(upright(cut(rows, answer)), offset["x"], offset["y"]))


def check_grid(rows, width, height, options):
    write_pgm("sheet.pgm", rows)
    answers = run("--format", "json", "--grid", f"{width}x{height}", *options, "sheet.pgm").json_lines()
    places = [(x, y, width, height) for y in range(0, len(rows), height) for x in range(0, len(rows[0]), width)]
    assert [(each["x"], each["y"], each["width"], each["height"]) for each in answers] == places
    assert [each["frame"] for each in answers] == [str(index) for index in range(len(places))]
    check_like_pictures(rows, answers, options)
    return answers


def check_atlas(rows, options):
    places, frames = [], {}
    for index in range(100):
        x, y, is_rotated = random.randrange(len(rows[0])), random.randrange(len(rows)), random.random() < 0.5
        width, height = random.randint(1, len(rows[0]) - x), random.randint(1, len(rows) - y)
        w, h = (height, width) if is_rotated else (width, height)
        offset = {axis: random.choice([0, 7, 2**31 - 1]) for axis in "xy"}
        places.append((x, y, width, height))
        frames[f"é{-index}"] = frame(x, y, w, h, rotated=is_rotated, spriteSourceSize=offset)
    write_pgm("sheet.pgm", rows)
    write_atlas("sheet.json", "sheet.pgm", frames)
    answers = run("--format", "json", "--atlas", *options, "sheet.json").json_lines()
    assert [(each["x"], each["y"], each["width"], each["height"]) for each in answers] == places
    assert [each["frame"] for each in answers] == list(frames)
    check_like_pictures(rows, answers, options)
    for answer, entry in zip(answers, frames.values()):
        check_rebuilt(rows, answer, entry["rotated"], entry["spriteSourceSize"])


def test_frames_are_like_pictures_and_rebuild_their_sprites():
    for options in (["-b1"], ["-b8"], ["-b100"], ["-b8", "--margin=1"], ["-b100", "--margin=5"], ["--margin=64"]):
        check_atlas(patchwork(300, 100), options)
        for width in (1, 63, 64, 65, 130):
            rows = patchwork(5 * width, 60)
            for answer in check_grid(rows, width, 20, options):
                check_rebuilt(rows, answer, False, {"x": 0, "y": 0})


def test_a_grid_on_the_largest_texture_that_phones_take():
    rows = [bytes(row * 32) for row in patchwork(512, 512)] * 32
    for options in (["-b8"], ["--margin=2"]):
        check_grid(rows, 256, 256, options)


def test_a_description_can_name_a_pipe_or_a_picture_outside_its_folder():
    os.mkdir("art")
    write_pgm("dots.pgm", [b"\xff" * 100_000])
    os.symlink("../dots.pgm", "art/link")
    dots = [frame(x, 0, 1, 1, filename=str(x)) for x in range(100_000)]
    with pipe_from("dots.pgm", "art/pipe"):
        for image in ("pipe", "link", "../dots.pgm", os.path.abspath("dots.pgm")):
            write_atlas("art/dots.json", image, dots)
            answers = run("--format", "json", "--atlas", "art/dots.json").json_lines()
            assert [each["pixels"]["solid"] for each in answers] == [1] * len(dots)


random.seed(1)
run_tests(globals())
