#!/usr/bin/env python3
"""Draws lists of files, and memory limits that they only just fit in. Each file has to get the answer
that it gets when it's named alone, whatever the others are and however many cores there are."""
import functools
import json
import os
import random
import re
import subprocess
import sys
import tempfile
import zlib

from limited import LEEWAY, Answer, run_against_one_core, write_discs, write_pgm

LEAST_MEGABYTES, MOST_MEGABYTES = 16, 80

# The last line of the text format, which is a total if there are several frames.
SUMMARY = rb"((?P<frames>\d+) frames:)? saves (?P<saved>\d+) .* (?P<solid>\d+) solid and (?P<blended>\d+) blended\n\Z"


@functools.cache
def run_alone(options, name, megabytes):
    settings = {**os.environ, "STET_MEMORY": f"{megabytes}M", "STET_CORES": "4"}
    done = subprocess.run([os.environ["PROGRAM"], *options, name], env=settings, capture_output=True, timeout=120)
    messages = [line for line in done.stderr.decode().splitlines(True) if line.startswith("sprite-trim: ")]
    return done.stdout, messages


def megabytes_needed(options, name):
    """Returns the least limit that the file fits in, or None if it fits in all of them or in none."""
    low, high = LEAST_MEGABYTES, MOST_MEGABYTES + LEEWAY
    if run_alone(options, name, low) == run_alone(options, name, high):
        return None
    while high - low > 1:
        middle = (low + high) // 2
        low, high = (middle, high) if run_alone(options, name, middle)[1] else (low, middle)
    return high


def joined_answers(options, names, megabytes):
    checksum, messages, sprites, saved, solid, blended = 0, [], 0, 0, 0, 0
    for name in names:
        output, said = run_alone(options, name, megabytes)
        if last := re.search(SUMMARY, output[-200:]):
            sprites += int(last["frames"] or 1)
            saved, solid, blended = saved + int(last["saved"]), solid + int(last["solid"]), blended + int(last["blended"])
            output = output.removesuffix(last[0]) if last["frames"] else output
        checksum, messages = zlib.crc32(output, checksum), messages + said
    if sprites > 1:
        noun, pixels = "frames" if options[-1] in ("--grid=4x4", "--atlas") else "pictures", saved + solid + blended
        total = f"{sprites} {noun}: saves {saved} of {pixels} pixels ({saved * 1000 // pixels / 10}%)"
        checksum = zlib.crc32(f"{total}, draws {solid} solid and {blended} blended\n".encode(), checksum)
    return Answer(1 if messages else 0, checksum, messages)


def check_lists(options, large, small):
    needs = [need for name in large if (need := megabytes_needed(options, name))]
    limits = range(LEAST_MEGABYTES + LEEWAY, MOST_MEGABYTES + 1)
    limits = [limit for limit in limits if all(abs(limit - need) > LEEWAY for need in needs)]
    tightest = [limit for limit in limits if limit - LEEWAY - 1 in needs]
    assert tightest, (options, needs)
    for megabytes in tightest + random.sample(limits, 1):
        # A long list of pictures is dealt out in batches.
        names = large + random.choices(large, k=3) + ["missing"] + [small] * random.choice([0, 3, 200])
        random.shuffle(names)
        answer = run_against_one_core([*options, *names], megabytes, random.choice([2, 4, 8]))
        assert answer == joined_answers(options, names, megabytes), (options, names, megabytes, answer)
    run_alone.cache_clear()


def write_atlas(name, image, width, height, columns, rows):
    boxes = [dict(x=x * width, y=y * height, w=width, h=height) for y in range(rows) for x in range(columns)]
    with open(name, "w") as file:
        json.dump({"frames": {i: {"frame": box} for i, box in enumerate(boxes)}, "meta": {"image": image}}, file)


random.seed(sys.argv[1] if sys.argv[1:] else 1)
with tempfile.TemporaryDirectory(dir=".") as folder:
    os.chdir(folder)

    # Between them, these need most of their memory for masks, planning, frames, output or a description.
    write_pgm("dot", 4, 4, b"\xff")
    write_pgm("row", 1 << 19, 1, b"\x80")
    write_pgm("rows", 1 << 19, 4, b"\x80")
    write_discs("discs", 1280, 1024)
    write_pgm("stripes", 2048, 1024, b"\0\x80")
    write_pgm("patch", 1024, 1024, b"\0\x80")
    for name, side in (("masks", 9000), ("huge", 1 << 20)):
        with open(name, "wb") as file:
            file.truncate(file.write(b"P5 %d %d 255\n" % (side, side)) + side * side)
    write_atlas("dot.json", "dot", 4, 4, 1, 1)
    write_atlas("rows.json", "rows", 1 << 19, 1, 1, 4)
    write_atlas("patch.json", "patch", 4, 4, 128, 256)
    write_atlas("masks.json", "masks", 3000, 3000, 2, 2)
    write_atlas("huge.json", "huge", 1, 1, 1, 1)

    for form in ("text", "json", "runs"):
        options = ("-f", form, f"--margin={random.choice([0, 1])}")
        check_lists(options, ["row", "stripes", "masks", "huge"], "dot")
        check_lists((*options, "--grid=4x4"), ["discs", "patch", "huge"], "dot")
        check_lists((*options, "--atlas"), ["rows.json", "patch.json", "masks.json", "huge.json"], "dot.json")
    os.chdir("..")
