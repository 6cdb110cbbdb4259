#!/usr/bin/env python3
"""Draws lists of files, and memory limits that they only just fit in. Each file has to get the answer
that it gets when it's named alone, whatever the others are and however many cores there are."""
import functools
import random
import re
import sys
import zlib

from support.files import discs, frame, repeated, write_atlas, write_clear_pgm, write_pgm
from support.memory import LEEWAY, check_against_one_core
from support.program import Answer, run
from support.runner import run_tests

LEAST_MEGABYTES, MOST_MEGABYTES = 16, 80

# The last line of the text format, which is a total if there are several frames.
SUMMARY = rb"((?P<frames>\d+) frames:)? saves (?P<saved>\d+) .* (?P<solid>\d+) solid and (?P<blended>\d+) blended\n\Z"


@functools.cache
def printed_alone(options, name, megabytes):
    """Returns the output and the messages for a file that's named by itself."""
    done = run(*options, name, megabytes=megabytes, cores=4)
    return done.output, done.answer.messages


def megabytes_needed(options, name):
    """Returns the least limit that the file fits in, or None if it fits in all of them or in none."""
    low, high = LEAST_MEGABYTES, MOST_MEGABYTES + LEEWAY
    if printed_alone(options, name, low) == printed_alone(options, name, high):
        return None
    while high - low > 1:
        middle = (low + high) // 2
        low, high = (middle, high) if printed_alone(options, name, middle)[1] else (low, middle)
    return high


def joined_answers(options, names, megabytes):
    checksum, messages, sprites, saved, solid, blended = 0, [], 0, 0, 0, 0
    for name in names:
        output, said = printed_alone(options, name, megabytes)
        if last := re.search(SUMMARY, output[-200:]):
            sprites += int(last["frames"] or 1)
            saved, solid, blended = saved + int(last["saved"]), solid + int(last["solid"]), blended + int(last["blended"])
            output = output.removesuffix(last[0]) if last["frames"] else output
        checksum, messages = zlib.crc32(output, checksum), messages + said
    if sprites > 1:
        noun, pixels = "frames" if options[-1] in ("--grid=4x4", "--atlas") else "pictures", saved + solid + blended
        total = f"{sprites} {noun}: saves {saved} of {pixels} pixels ({saved * 1000 // pixels / 10}%)"
        checksum = zlib.crc32(f"{total}, draws {solid} solid and {blended} blended\n".encode(), checksum)
    return Answer(1 if messages else 0, checksum, messages)


def check_lists(options, large, small):
    needs = [need for name in large if (need := megabytes_needed(options, name))]
    limits = range(LEAST_MEGABYTES + LEEWAY, MOST_MEGABYTES + 1)
    limits = [limit for limit in limits if all(abs(limit - need) > LEEWAY for need in needs)]
    tightest = [limit for limit in limits if limit - LEEWAY - 1 in needs]
    assert tightest, (options, needs)
    for megabytes in tightest + random.sample(limits, 1):
        # A long list of pictures is dealt out in batches.
        names = large + random.choices(large, k=3) + ["missing"] + [small] * random.choice([0, 3, 200])
        random.shuffle(names)
        answer = check_against_one_core([*options, *names], megabytes, random.choice([2, 4, 8]))
        assert answer == joined_answers(options, names, megabytes), (options, names, megabytes, answer)
    printed_alone.cache_clear()


def tiles(width, height, columns, rows):
    return dict(enumerate(frame(x * width, y * height, width, height) for y in range(rows) for x in range(columns)))


def test_a_file_gets_the_same_answer_in_any_list_as_alone():
    # Between them, these need most of their memory for masks, planning, frames, output or a description.
    write_pgm("dot", repeated(b"\xff", 4, 4))
    write_pgm("row", repeated(b"\x80", 1 << 19, 1))
    write_pgm("rows", repeated(b"\x80", 1 << 19, 4))
    write_pgm("discs", discs(1280, 1024))
    write_pgm("stripes", repeated(b"\0\x80", 2048, 1024))
    write_pgm("patch", repeated(b"\0\x80", 1024, 1024))
    write_clear_pgm("masks", 9000)
    write_clear_pgm("huge", 1 << 20)
    write_atlas("dot.json", "dot", tiles(4, 4, 1, 1))
    write_atlas("rows.json", "rows", tiles(1 << 19, 1, 1, 4))
    write_atlas("patch.json", "patch", tiles(4, 4, 128, 256))
    write_atlas("masks.json", "masks", tiles(3000, 3000, 2, 2))
    write_atlas("huge.json", "huge", tiles(1, 1, 1, 1))

    for form in ("text", "json", "runs"):
        options = ("-f", form, f"--margin={random.choice([0, 1])}")
        check_lists(options, ["row", "stripes", "masks", "huge"], "dot")
        check_lists((*options, "--grid=4x4"), ["discs", "patch", "huge"], "dot")
        check_lists((*options, "--atlas"), ["rows.json", "patch.json", "masks.json", "huge.json"], "dot.json")


random.seed(sys.argv[1] if sys.argv[1:] else 1)
run_tests(globals())
